// Towns to try things on, with no timing and no page.
import random { Rng }
import ../../hills { Hill }
import ../../planning/growth { Growth }
import ../../rules/grid { Spot, at, columns }
import ../../rules/slope { Slope }
import ../../rules/town { Town }
import ./slopes { any_slope }

// The first family has been invited to the ground in that column, and nothing is built yet.
pub fn founded(slope: Slope, seed: Int = 1, column: Int = 20) -> Growth {
  var growth = Growth(slope, seed)
  expect growth.invite(at(column, slope.height(column))) is none
  growth
}

// Settle has been pressed, at the address /?seed=7.
pub fn settled_on(hill: Hill) -> Growth { founded(hill.slope(), seed: 7, column: 24) }

// On the Headland, a piazza and a tower have been ordered too.
pub fn growth_with_orders() -> Growth {
  var growth = settled_on(:headland)
  expect growth.promised.quarry == 1238
  expect growth.order(:piazza, at(20, 9)) is none and growth.promised.quarry == 1226
  expect growth.order(:tower, at(14, 4)) is none and growth.promised.quarry == 1206
  growth
}

// Here it's only the tower, whose belfry is promised at (14, 8).
pub fn growth_with_tower() -> Growth {
  var growth = settled_on(:headland)
  expect growth.order(:tower, at(14, 4)) is none and growth.promised.quarry == 1218
  growth
}

pub fn grow(edit growth: Growth, pieces: Int) {
  for _ in 0..pieces { _ = growth.advance() }
}

pub fn build_queue(edit growth: Growth) { grow(edit growth, growth.queue.size) }

pub fn grow_to_end(edit growth: Growth) {
  grow(edit growth, 1000)
  expect growth.is_finished
}

pub fn storeys_of(town: Town) -> List<Spot> {
  town.layout.pieces.filter((_, piece) => piece.is_storey()).keys()
}

pub fn room_count(town: Town) -> Int { town.layout.pieces.count((_, piece) => piece is :room(_)) }

fn raise_any_tower(edit growth: Growth, edit rng: Rng) {
  storeys = storeys_of(growth.promised)
  if not storeys.is_empty() { _ = growth.raise(storeys[rng.below(storeys.size)]) }
}

// A town that's partway grown, on one of the hills or on jagged ground. Some have public works,
// and some of their towers have been raised.
pub fn young_town(seed: Int) -> Town {
  var rng = random.new(seed)
  slope = any_slope(edit rng)
  var growth = founded(slope, seed: seed, column: rng.between(7, columns - 1))
  for k in 0..rng.below(150) {
    if seed % 2 == 1 and k % 10 == 0 {
      column = rng.between(4, columns - 1)
      wish = at(column, slope.height(column) + rng.below(4))
      _ = growth.order(if rng.chance(0.5) { :piazza } else { :tower }, wish)
    }

    if seed % 4 == 3 and k % 10 == 5 { raise_any_tower(edit growth, edit rng) }
    _ = growth.advance()
  }

  growth.town
}
