// The helpers that need a Growth's private fields. Its tests are in tests/, by subject.
import ../rules/grid { at, rows }
import ../rules/town { stone_supply }

pub fn heart_of(growth: Growth) -> Spot { growth.heart() }

// Spends all but this much of the stone on a block of storerooms, at the inland end.
pub fn with_stone_left(slope: Slope, stone: Int) -> Growth {
  var town = Town(slope)
  for x in reverse 4..columns {
    for y in Int(slope.height(x))..rows {
      if town.quarry > stone { town.build(at(x, y), :room(Room { family: -1 })) }
    }
  }

  past: List<Town> = if stone < stone_supply { [Town(slope)] } else { [] }
  Growth { town, promised: town, past, rng: random.new(1) }
}
