// The cheapest way from the harbor to each spot, counting the stairs and arches that it would need.
import ../rules/grid { Side, Spot, harbor, rows }
import ./survey { Survey, Work, is_street, index_of, square_count, stone_for }

// People will walk this many steps to save one block of stone.
pub const steps_per_block = 10

// The last move of a way, with what has to be built for it. `cost` is that of the whole way, in
// steps.
type Move { from: Spot, to: Spot, works: List<Work> = [], cost: Int = 0 }
  claim is_street(@works)

pub type Ways { arrivals: List<Move?> }

// This is Dijkstra's search. Unless it `may_build`, it keeps to what can be walked today.
pub fn Ways.new(survey: Survey, may_build: Bool = true) -> Ways {
  var arrivals: List<Move?> = List.filled(square_count, none)
  var frontier = Heap<Move>()
  frontier.push(Move { from: harbor, to: harbor }, is_cheaper)
  while frontier.pop(is_cheaper) is some(arrival) {
    here = index_of(arrival.to) else continue
    if arrivals[here] is not none { continue }
    for move in moves_after(survey, arrival) {
      there = index_of(move.to) else continue
      if arrivals[there] is none and (may_build or move.works.is_empty()) {
        cost = arrival.cost + 1 + stone_for(move.works) * steps_per_block
        frontier.push(Move { ..move, cost }, is_cheaper)
      }
    }

    arrivals[here] = arrival
  }

  Ways { arrivals }
}

fn is_cheaper(a: Move, b: Move) -> Bool { a.cost < b.cost }

fn moves_after(survey: Survey, arrival: Move) -> List<Move> {
  from = arrival.to
  var moves = List<Move>()
  for side in Side.all {
    to = from.beside(side)
    if not survey.at(to).is_passable() { continue }
    if survey.footing(to) is some(works) { moves.push(Move { from, to, works }) }
    if not survey.is_free(to.below()) { continue }
    if arrival.ends_on_new_abutment() {
      moves.push(Move {
        from,
        to,
        works: [Work { spot: to.below(), piece: :half_arch(side.opposite()) }],
      })
    }

    if crossing(survey, from, side) is some(move) { moves.push(move) }
    if descent(survey, from, side) is some(move) { moves.push(move) }
  }

  if ascent(survey, from) is some(move) { moves.push(move) }
  if survey.at(from.below()).piece is some(:stair) { moves.push(Move { from, to: from.below() }) }
  moves
}

// The survey doesn't know of the pieces that the way itself would add.
fn Move.ends_on_new_abutment(self) -> Bool {
  @works.any(work => work.spot == @to.below() and work.piece is :arch | :stair)
}

fn ascent(survey: Survey, from: Spot) -> Move? {
  to = from.above()
  if not survey.at(to).is_passable() { return none }
  if survey.at(from).piece is some(:stair) { return Move { from, to } }
  if not survey.is_free(from) { return none }
  Move { from, to, works: [Work { spot: from, piece: :stair }] }
}

// Crosses a gap on a half arch, which springs from a new pier on the far side.
fn crossing(survey: Survey, from: Spot, side: Side) -> Move? {
  (gap, to) = (from.beside(side).below(), from.beside(side).beside(side))
  pier = try survey.stack_under(to, :arch)
  if pier.is_empty() or not survey.at(to).is_passable() { return none }
  Move { from, to, works: pier + [Work { spot: gap, piece: :half_arch(side) }] }
}

// Steps over an edge onto new stairs, and goes down them to whatever is below.
fn descent(survey: Survey, from: Spot, side: Side) -> Move? {
  works = try survey.stack_under(from.beside(side), :stair, most: rows)
  Move { from, to: (try works.first()).spot, works }
}

fn Ways.arrival(self, spot: Spot) -> Move? { @arrivals[try index_of(spot)] }

// It's none if there's no way there.
pub fn Ways.cost_to(self, spot: Spot) -> Int? { @arrivals[try index_of(spot)]?.cost }

// How many spots there's a way to.
pub fn Ways.reach(self) -> Int { @arrivals.count(arrival => arrival is not none) }

// Whether any of them is in this column or beyond.
pub fn Ways.gets_to(self, column: Int) -> Bool {
  @arrivals.any(arrival => arrival is some(move) and move.to.x >= column)
}

// How many of them are straight above one of these squares.
pub fn Ways.reach_above(self, squares: [Spot]) -> Int {
  @arrivals.count(arrival => {
    arrival is some(move) and squares.any(under => under.x == move.to.x and under.y < move.to.y)
  })
}

// `spots` runs down to the harbor, and `works` are in the order to build them, which is up from it.
pub data Way { spots: List<Spot>, works: List<Work> }

// Keeps the first of the works for each square, and suits them to this street.
pub fn Way.adapt(self, wanted: [Work]) -> List<Work> {
  claim if is_street(wanted) { is_street(result) }

  var works = List<Work>()
  for work in wanted {
    if works.any(earlier => earlier.spot == work.spot) { continue }

    // A stair carries as much as an arch does, so the street gets one where it needs one.
    stair = Work { ..work, piece: :stair }
    works.push(if work.piece == :arch and @works.has(stair) { stair } else { work })
  }

  works
}

pub fn Ways.way_from(self, start: Spot) -> Way? {
  claim if result is some(way) { is_street(way.works) }

  var way = Way { spots: [start], works: [] }, spot = start
  while spot != harbor {
    move = try @arrival(spot)
    spot = move.from
    way.spots.push(spot)
    way.works = move.works + way.works
  }

  way
}

// The way to the spot that's farthest inland, which is where the main street will run.
pub fn Ways.onward(self) -> Way {
  farthest =
    @arrivals.filter_map(arrival => arrival.map(move => (-move.to.x, move.cost, move.to.y))).min()
  (x, _, y) = farthest else panic("the harbor is always reached")
  @way_from(Spot { x: -x, y }) else panic("that spot was reached")
}
