// Plain ways to check a town. They look like the law and the search on purpose, and must not be
// merged with them.
import ../../planning/survey { Survey }
import ../../planning/ways { Ways }
import ../../rules/grid { Spot, at, columns, harbor, rows }
import ../../rules/layout { Layout }
import ../../rules/pieces { Piece }
import ../../rules/town { Town }

// The fewest steps from the harbor to each spot that can be walked to. It shares no code with the
// law or the search, and ignores the claimed routes.
pub fn steps_from_harbor(town: Town) -> Map<Spot, Int> { steps_in(town.layout) }

fn steps_in(layout: Layout) -> Map<Spot, Int> {
  (heights, pieces) = (layout.slope.heights, layout.pieces)
  var steps = Map<Spot, Int>(), waiting = Deque<(Spot, Int)>()
  waiting.push_back((harbor, 0))
  while waiting.pop_front() is some((spot, count)) {
    (x, y) = (spot.x, spot.y)
    if steps.has(spot) or x < 0 or x >= columns or y < heights[x] { continue }
    (here, floor) = (pieces.get(spot), pieces.get(Spot { x, y: y - 1 }))
    has_floor = y == heights[x] or floor is some(:room(_) | :arch | :half_arch(_) | :stair)
    if here is some(:room(_)) or not has_floor { continue }
    steps[spot] = count
    for next in [x - 1, x + 1] { waiting.push_back((Spot { x: next, y }, count + 1)) }
    if here is some(:stair) { waiting.push_back((Spot { x, y: y + 1 }, count + 1)) }
    if floor is some(:stair) { waiting.push_back((Spot { x, y: y - 1 }, count + 1)) }
  }

  steps
}

// Doesn't take the search's word for it: this lays the stairs and arches that it proposes, by the
// law's rules apart from stone, and then walks them.
pub fn can_bring_people_to(town: Town, column: Int) -> Bool {
  var layout: Layout = copy town.layout
  street = Ways(Survey(town)).onward()
  for placement in street.adapt(street.plan) {
    is_allowed =
      town.objection(placement.spot, placement.piece, []) is none | some(:no_stone | :unsupported)
    if not is_allowed or not layout.supports(placement.spot, placement.piece) { return false }
    layout.pieces[placement.spot] = placement.piece
  }

  steps_in(layout).any((spot, _) => spot.x >= column)
}

pub fn expect_nobody_shut_in(town: Town) {
  reached = steps_from_harbor(town)
  for spot, piece in town.layout.pieces {
    if piece.door() is some(side) { expect reached.has(spot.beside(side)) }
  }
}

// Goes by README.md's words, and reads only the slope and the pieces.
pub fn expect_works_are_whole(town: Town) {
  (slope, pieces) = (town.layout.slope, town.layout.pieces)
  walked = steps_from_harbor(town)
  solid = pieces.filter((_, piece) => piece != :piazza).keys()
  for spot, piece in pieces {
    if piece is :piazza | :gateway { expect walked.has(spot) }
    if piece == :piazza {
      expect [-1, 1].all(k => walked.has(at(spot.x + k, spot.y)))
      expect not solid.any(other => (other.x - spot.x).abs() <= 1 and other.y >= spot.y)
    }

    if piece != :gateway { continue }
    column =
      List.filled_by(rows - spot.y, k => pieces.get(at(spot.x, spot.y + k))).filter_map(it => it)
    expect 5 <= column.size <= 12
    expect column == [Piece.gateway] + List.filled(column.size - 2, Piece.shaft) + [Piece.belfry]
    top = spot.y + column.size - 1
    expect not solid.any(other => other.x < spot.x and other.y == top)
    expect slope.heights[..spot.x].all(height => height <= top)
  }
}
