// The cheapest way from the harbor to each spot, counting the stairs and arches that it would need.
import ../rules/grid { Side, Spot, harbor, rows }
import ./plans { Placement, is_street, stone_for }
import ./survey { Survey, index_of, square_count }

// People will walk this many steps to save one block of stone.
pub const steps_per_block = 10

// The last move of a way, with what has to be built for it. `cost` is that of the whole way, in
// steps.
type Move { from: Spot, to: Spot, plan: List<Placement> = [], cost: Int = 0 }
  claim is_street(@plan)

pub type Ways { arrivals: List<Move?> }

// This is Dijkstra's search. Unless it `may_build`, it keeps to what can be walked today.
pub fn Ways.new(survey: Survey, may_build: Bool = true) -> Ways {
  var arrivals: List<Move?> = List.filled(square_count, none)
  var frontier = Heap<Move>()
  frontier.push(Move { from: harbor, to: harbor }, is_cheaper)
  while frontier.pop(is_cheaper) is some(arrival) {
    here = index_of(arrival.to) else continue
    if arrivals[here] is not none { continue }
    for move in moves_after(survey, arrival) {
      there = index_of(move.to) else continue
      if arrivals[there] is none and (may_build or move.plan.is_empty()) {
        cost = arrival.cost + 1 + stone_for(move.plan) * steps_per_block
        frontier.push(Move { ..move, cost }, is_cheaper)
      }
    }

    arrivals[here] = arrival
  }

  Ways { arrivals }
}

fn is_cheaper(a: Move, b: Move) -> Bool { a.cost < b.cost }

fn moves_after(survey: Survey, arrival: Move) -> List<Move> {
  from = arrival.to
  var moves = List<Move>()
  for side in Side.all {
    to = from.beside(side)
    if not survey.at(to).is_passable() { continue }
    if survey.footing(to) is some(plan) { moves.push(Move { from, to, plan }) }
    if not survey.is_free(to.below()) { continue }
    if arrival.ends_on_new_abutment() {
      moves.push(Move {
        from,
        to,
        plan: [Placement { spot: to.below(), piece: :half_arch(side.opposite()) }],
      })
    }

    if crossing(survey, from, side) is some(move) { moves.push(move) }
    if descent(survey, from, side) is some(move) { moves.push(move) }
  }

  if ascent(survey, from) is some(move) { moves.push(move) }
  if survey.at(from.below()).piece is some(:stair) { moves.push(Move { from, to: from.below() }) }
  moves
}

// The survey doesn't know of the pieces that the way itself would add.
fn Move.ends_on_new_abutment(self) -> Bool {
  @plan.any(placement => placement.spot == @to.below() and placement.piece is :arch | :stair)
}

fn ascent(survey: Survey, from: Spot) -> Move? {
  to = from.above()
  if not survey.at(to).is_passable() { return none }
  if survey.at(from).piece is some(:stair) { return Move { from, to } }
  if not survey.is_free(from) { return none }
  Move { from, to, plan: [Placement { spot: from, piece: :stair }] }
}

// Crosses a gap on a half arch, which springs from a new pier on the far side.
fn crossing(survey: Survey, from: Spot, side: Side) -> Move? {
  (gap, to) = (from.beside(side).below(), from.beside(side).beside(side))
  pier = try survey.stack_under(to, :arch)
  if pier.is_empty() or not survey.at(to).is_passable() { return none }
  Move { from, to, plan: pier + [Placement { spot: gap, piece: :half_arch(side) }] }
}

// Steps over an edge onto new stairs, and goes down them to whatever is below.
fn descent(survey: Survey, from: Spot, side: Side) -> Move? {
  plan = try survey.stack_under(from.beside(side), :stair, most: rows)
  Move { from, to: (try plan.first()).spot, plan }
}

fn Ways.arrival(self, spot: Spot) -> Move? { @arrivals[try index_of(spot)] }

// It's none if there's no way there.
pub fn Ways.cost_to(self, spot: Spot) -> Int? { @arrivals[try index_of(spot)]?.cost }

// How many spots there's a way to.
pub fn Ways.reach(self) -> Int { @arrivals.count(arrival => arrival is not none) }

// Whether any of them is in this column or beyond.
pub fn Ways.gets_to(self, column: Int) -> Bool {
  @arrivals.any(arrival => arrival is some(move) and move.to.x >= column)
}

// How many of them are straight above one of these squares.
pub fn Ways.reach_above(self, squares: [Spot]) -> Int {
  @arrivals.count(arrival => {
    arrival is some(move) and squares.any(under => under.x == move.to.x and under.y < move.to.y)
  })
}

// `spots` runs down to the harbor, and `plan` is built upward from it.
pub data Way { spots: List<Spot>, plan: List<Placement> }

// Keeps the first of the pieces for each square, and suits them to this street.
pub fn Way.adapt(self, wanted: [Placement]) -> List<Placement> {
  claim if is_street(wanted) { is_street(result) }

  var plan = List<Placement>()
  for placement in wanted {
    if plan.any(earlier => earlier.spot == placement.spot) { continue }

    // A stair carries as much as an arch does, so the street gets one where it needs one.
    stair = Placement { ..placement, piece: :stair }
    plan.push(if placement.piece == :arch and @plan.has(stair) { stair } else { placement })
  }

  plan
}

pub fn Ways.way_from(self, start: Spot) -> Way? {
  claim if result is some(way) { is_street(way.plan) }

  var way = Way { spots: [start], plan: [] }, spot = start
  while spot != harbor {
    move = try @arrival(spot)
    spot = move.from
    way.spots.push(spot)
    way.plan = move.plan + way.plan
  }

  way
}

// The way to the spot that's farthest inland, which is where the main street will run.
pub fn Ways.onward(self) -> Way {
  farthest =
    @arrivals.filter_map(arrival => arrival.map(move => (-move.to.x, move.cost, move.to.y))).min()
  (x, _, y) = farthest else panic("the harbor is always reached")
  @way_from(Spot { x: -x, y }) else panic("that spot was reached")
}
