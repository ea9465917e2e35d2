// Towns to try the search on, and a plain way to walk them.
import random { Rng }
import ../../planning/growth { Growth }
import ../../planning/survey { Survey }
import ../../planning/ways { Ways }
import ../../rules/grid { Spot, columns, harbor }
import ../../rules/layout { Layout }
import ../../rules/town { Town }
import ./slopes { any_slope }

fn raise_any_tower(edit growth: Growth, edit rng: Rng) {
  storeys = growth.promised.layout.pieces.filter((_, piece) => piece.is_storey()).keys()
  if not storeys.is_empty() { _ = growth.raise(storeys[rng.below(storeys.size)]) }
}

// A town that's partway grown, on one of the hills or on jagged ground. Some have public works,
// and some of their towers have been raised.
pub fn young_town(seed: Int) -> Town {
  var rng = random.new(seed)
  slope = any_slope(edit rng)
  var growth = Growth(slope, seed)
  x = rng.between(7, columns - 1)
  expect growth.invite(Spot { x, y: slope.height(x) }) is none
  for k in 0..rng.below(150) {
    if seed % 2 == 1 and k % 10 == 0 {
      column = rng.between(4, columns - 1)
      wish = Spot { x: column, y: slope.height(column) + rng.below(4) }
      _ = growth.order(if rng.chance(0.5) { :piazza } else { :tower }, wish)
    }

    if seed % 4 == 3 and k % 10 == 5 { raise_any_tower(edit growth, edit rng) }
    _ = growth.advance()
  }

  growth.town
}

// The fewest steps from the harbor to each spot that can be walked to. It shares no code with the
// law or the search, and ignores the claimed routes.
pub fn steps_from_harbor(town: Town) -> Map<Spot, Int> { steps_in(town.layout) }

fn steps_in(layout: Layout) -> Map<Spot, Int> {
  (heights, pieces) = (layout.slope.heights, layout.pieces)
  var steps = Map<Spot, Int>(), waiting = Deque<(Spot, Int)>()
  waiting.push_back((harbor, 0))
  while waiting.pop_front() is some((spot, count)) {
    (x, y) = (spot.x, spot.y)
    if steps.has(spot) or x < 0 or x >= columns or y < heights[x] { continue }
    (here, floor) = (pieces.get(spot), pieces.get(Spot { x, y: y - 1 }))
    has_floor = y == heights[x] or floor is some(:room(_) | :arch | :half_arch(_) | :stair)
    if here is some(:room(_)) or not has_floor { continue }
    steps[spot] = count
    for next in [x - 1, x + 1] { waiting.push_back((Spot { x: next, y }, count + 1)) }
    if here is some(:stair) { waiting.push_back((Spot { x, y: y + 1 }, count + 1)) }
    if floor is some(:stair) { waiting.push_back((Spot { x, y: y - 1 }, count + 1)) }
  }

  steps
}

// Doesn't take the search's word for it: this lays the stairs and arches that it proposes, by the
// law's rules apart from stone, and then walks them.
pub fn can_bring_people_to(town: Town, column: Int) -> Bool {
  var layout: Layout = copy town.layout
  street = Ways(Survey(town)).onward()
  for work in street.adapt(street.works) {
    is_allowed = town.objection(work.spot, work.piece, []) is none | some(:no_stone | :unsupported)
    if not is_allowed or not layout.supports(work.spot, work.piece) { return false }
    layout.pieces[work.spot] = work.piece
  }

  steps_in(layout).any((spot, _) => spot.x >= column)
}
