import ../rules/grid { at }
import ../rules/pieces { Outlook, Room }
import ../rules/slope { Slope }
import ../rules/town { Town }
import ../tests/helpers/models { steps_from_harbor }
import ../tests/helpers/slopes { ridge }
import ../tests/helpers/towns { young_town }
import ./survey { spot_of_index }

fn stair(x: Int, y: Int) -> Placement { Placement { spot: at(x, y), piece: :stair } }

// Level ground, but for a wall of rock two squares high in column 10.
fn walled() -> Town { Town(ridge(10, 3)) }

test "level ground costs a step a square, and no stone" {
  ways = Ways(Survey(walled()))
  expect ways.cost_to(at(9, 1)) == 9
  expect ways.way_from(at(2, 1)) == Way { spots: [at(2, 1), at(1, 1), harbor], plan: [] }
}

test "a way crosses a ridge by stairs on both sides, each built from the bottom" {
  ways = Ways(Survey(walled()))
  way = ways.way_from(at(12, 1)) else panic("no way")
  expect way.plan == [stair(9, 1), stair(9, 2), stair(11, 1), stair(11, 2)]
}

test "without building, a way stops at the ridge until its stairs are there" {
  var town = walled()
  expect Ways(Survey(town), may_build: false).reach() == 10
  for placement in [stair(9, 1), stair(9, 2), stair(11, 1), stair(11, 2)] {
    town.build(placement.spot, placement.piece)
  }

  way = Ways(Survey(town), may_build: false).way_from(at(12, 1)) else panic("no way")
  expect town.layout.leads_to_harbor(way.spots)
}

test "a way bridges a wedge of sky, and builds nothing in it" {
  var town = Town(Slope.level())
  town.build(
    at(10, 1),
    :room(Room { family: 0, window: Outlook { side: :left, is_wide: each(false, true) } }),
  )
  way = Ways(Survey(town)).way_from(at(14, 1)) else panic("no way")
  for placement in way.plan { town.build(placement.spot, placement.piece) }
  expect way.plan.first_where(placement => placement.spot.x == 9)?.piece is some(:half_arch(_))
  expect Ways(Survey(town), may_build: false).cost_to(at(14, 1)) is not none
}

test "a climb costs a step for each square along or up, and a stair for each level" (
  rises: List<u8>,
) {
  var slope = Slope.level()
  for x in 7..48 {
    slope.set_height(x, slope.height(x - 1) + (rises.get(x - 7) else 0) % 4)
  }

  ways = Ways(Survey(Town(slope)))
  for x, height in slope.heights {
    expect ways.cost_to(at(x, height)) == x + (Int(height) - 1) * (1 + 2 * 10)
  }
}

test "without building, the search finds every spot that a flood does, by as few steps" (
  seed: u16,
) {
  set_time_limit(120s)
  town = young_town(seed)
  (ways, steps) = (Ways(Survey(town), may_build: false), steps_from_harbor(town))
  for spot in List.filled_by(square_count, spot_of_index) {
    expect ways.cost_to(spot) == steps.get(spot)
  }
}

test "each way costs what it takes, and no other last move would make it cheaper" (seed: u16) {
  set_time_limit(120s)
  survey = Survey(young_town(seed))
  ways = Ways(survey)
  for arrival in ways.arrivals.filter_map(it => it) {
    way = ways.way_from(arrival.to) else panic("it was reached")
    expect arrival.cost == way.spots.size - 1 + stone_for(way.plan) * 10
    for move in moves_after(survey, arrival).filter(move => index_of(move.to) is not none) {
      expect ways.cost_to(move.to) is some(cost)
        and cost <= arrival.cost + 1 + stone_for(move.plan) * 10
    }
  }
}
