import ../hills { Hill }
import ../rules/grid { at, rows }
import ../rules/pieces { Piece }
import ../rules/slope { shore_columns }
import ../rules/town { stone_supply }
import ../tests/helpers/models { expect_nobody_shut_in, expect_works_are_whole }
import ../tests/helpers/slopes { any_slope, cliff, jagged, slope_of }
import ../tests/helpers/towns {
  build_queue, founded, grow, grow_to_end, growth_with_orders, room_count,
}

pub fn heart_of(growth: Growth) -> Spot { growth.heart() }

// Spends all but this much of the stone on a block of storerooms, at the inland end.
pub fn with_stone_left(slope: Slope, stone: Int) -> Growth {
  var town = Town(slope)
  for x in reverse 4..columns {
    for y in Int(slope.height(x))..rows {
      if town.quarry > stone { town.build(at(x, y), :room(Room { family: -1 })) }
    }
  }

  past: List<Town> = if stone < stone_supply { [Town(slope)] } else { [] }
  Growth { town, promised: town, past, rng: random.new(1) }
}

test "nothing is built until a family is invited" {
  var growth = Growth(Hill.headland.slope(), 1)
  expect growth.advance() is none and not growth.is_finished
}

test "each hill grows a dense town with every kind of piece, and then rests" {
  set_time_limit(120s)
  var growth = founded(each(Hill.headland, Hill.cliffs, Hill.saddle).slope())
  grow_to_end(edit growth)
  pieces = growth.town.layout.pieces.values()
  expect growth.families() >= 25

  // Rooms take at least three fifths of the supply, at six blocks each.
  expect pieces.count(piece => piece is :room(_)) * 6 >= stone_supply * 3 / 5
  for kind in [Piece.arch, :stair, :terrace, :half_arch(:left)] { expect pieces.has(kind) }
  expect_nobody_shut_in(growth.town)
}

test "on jagged ground, with taps anywhere, nobody is shut in" {
  set_time_limit(120s)
  var rng = random.new(each(0..12))
  var growth = Growth(jagged(edit rng), 1)
  for _ in 0..20 {
    _ = growth.invite(at(rng.between(-2, columns + 2), rng.between(-2, rows + 2)))
    grow(edit growth, rng.below(20))
    if rng.chance(0.2) { growth.rewind() }
    expect_nobody_shut_in(growth.town)
  }
}

test "an invitation into a wedge or onto a route is refused, and names who'd be harmed" {
  var growth = founded(Hill.headland.slope())
  build_queue(edit growth)
  home = growth.town.routes.keys()[0]
  window = growth.town.layout.pieces.get(home)?.window() else panic("a home has a window")
  expect growth.invite(home.beside(window.side).above()) == some(:shades(home))
  expect growth.invite(at(5, 1)) == some(:blocks(home))
  expect growth.works.is_empty()
}

test "a family can settle on top of the tallest sheer cliff" {
  var growth = founded(cliff(each(4, 12)))
  grow(edit growth, 100)
  expect growth.families() > 1
}

test "a first family that's sent down a chasm settles on its rim" {
  var growth = founded(slope_of(x => if x == 20 { 1 } else { 12 }))
  build_queue(edit growth)
  expect growth.town.routes.keys().map(home => home.y) == [12]
}

test "a first family looks as far as it must, though dozens of nearer sites would wall off the hill" {
  heights = [
    1, 1, 1, 1, 1, 1, 1, 4, 9, 14, 8, 3, 1, 5, 7, 9, 7, 8, 6, 3, 1, 5, 2, 6, 1, 1, 1, 1, 4, 9, 16,
    10, 6, 12, 19, 18, 22, 25, 25, 25, 24, 25, 25, 22, 23, 17, 12, 9,
  ]
  var growth = Growth(slope_of(x => heights[x]), 1)
  expect growth.invite(at(8, 9)) is none
  build_queue(edit growth)
  expect growth.families() == 1
}

test "the first tap is accepted at any column of any slope" (seed: u16) {
  set_time_limit(120s)
  var rng = random.new(seed)
  steepest = [2, 6, 25][rng.below(3)]
  slope = jagged(edit rng, least: -steepest, most: steepest + 1)
  for x in shore_columns..columns { expect founded(slope, column: x).is_founded() }
}

// Someone who taps and watches, and keeps their own account of what they're owed. `taps` are those
// whose families haven't come, and the town `is_busy` in the middle of a project of its own.
type Viewer { growth: Growth, taps: List<Spot> = [], is_busy: Bool = false }

fn Viewer.is_owed(self) -> Bool { @is_busy or not @taps.is_empty() }

fn Viewer.tap(edit self, spot: Spot) -> Objection? {
  objection = @growth.invite(spot)
  if objection is none {
    @taps.push(spot)
    expect heart_of(@growth) == spot
  }

  objection
}

fn Viewer.watch_a_piece(edit self) {
  work = @growth.advance() else {
    expect not @is_owed()
    return
  }

  ends_project = work.piece is :room(_) | :terrace
  if @is_busy or @taps.is_empty() {
    @is_busy = not ends_project
  } else if ends_project {
    (tap, family) = (@taps.remove(0), @growth.families() - 1)
    expect work.piece.door() is not none and work.piece.family() == family
    expect family == 0 or (work.spot.x - tap.x).abs() + (work.spot.y - tap.y).abs() <= 2
  }
}

fn Viewer.wait_for_all(edit self) {
  while @is_owed() { @watch_a_piece() }
}

test "quick taps get the same answers and the same homes as taps that wait their turn" (seed: u16) {
  set_time_limit(120s)
  var rng = random.new(seed)
  slope = any_slope(edit rng)
  var hasty = Viewer { growth: Growth(slope, seed) }
  var patient: Viewer = copy hasty
  for _ in 0..24 {
    x = rng.between(4, columns - 1)
    spot = at(x, slope.height(x) + rng.below(5))
    (answer, patient_answer) = (hasty.tap(spot), patient.tap(spot))
    if patient_answer == some(:taken) and hasty.growth.town.layout.is_air(spot) {
      expect answer == some(:spoken_for)
    } else {
      expect answer == patient_answer
    }

    patient.wait_for_all()
    for _ in 0..[0, 0, 1, 3, 30][rng.below(5)] {
      if not hasty.is_owed() {
        expect hasty.growth.town == patient.growth.town
        patient.watch_a_piece()
        patient.wait_for_all()
      }

      hasty.watch_a_piece()
    }
  }

  hasty.wait_for_all()
  expect hasty.growth.town == patient.growth.town
}

// Taps each square that's low enough to build on, from inland down to the harbor, until one is
// refused for want of stone. It's false if the sites run out first.
fn Viewer.tap_until_stone_runs_out(edit self) -> Bool {
  slope = copy @growth.town.layout.slope
  for x in reverse 4..columns {
    for storey in 0..12 {
      if @tap(at(x, slope.height(x) + storey)) == some(:no_stone) { return true }
    }
  }

  false
}

test "however many taps come at once, each that's accepted has its stone and gets its family" {
  set_time_limit(120s)
  var rng = random.new(1)
  slopes = [Slope.level(), cliff(0), jagged(edit rng)] + Hill.all.map(hill => hill.slope())
  stone = each(240, stone_supply)
  var viewer = Viewer { growth: with_stone_left(slopes[each(0..6)], stone) }

  // With a full quarry, the hill has no more sites before it has no more stone.
  expect viewer.tap_until_stone_runs_out() == (stone == 240)
  (accepted, unpromised) = (viewer.taps.size, viewer.growth.promised.quarry)
  expect accepted >= 10 and viewer.growth.town.quarry == stone
  viewer.wait_for_all()
  expect viewer.growth.families() == accepted and viewer.growth.town.quarry == unpromised
}

test "a tap is refused for want of stone if there's enough for its room but not for its stairs" {
  var growth = with_stone_left(Hill.headland.slope(), 24)
  expect growth.invite(at(14, 5)) is none and growth.promised.quarry >= 6
  expect growth.invite(at(30, 13)) == some(:no_stone)
  expect growth.invite(at(8, 20)) == some(:cut_off)
}

test "orders are built in their turn, bring no family, and don't move the town's heart" {
  var growth = growth_with_orders()
  last = growth.works[growth.works.size - 7..].map(work => work.spot)
  expect last == [at(24, 9), at(20, 9), at(14, 4), at(14, 5), at(14, 6), at(14, 7), at(14, 8)]
  build_queue(edit growth)
  expect growth.town.quarry == 1206 and growth.families() == 1 and heart_of(growth) == at(24, 9)
}

test "a second tower has six storeys, to look over the first" {
  var growth = growth_with_orders()
  expect growth.order(:tower, at(15, 4)) is none and growth.promised.quarry == 1206 - 24
  expect growth.works.last() == Work { spot: at(15, 9), piece: :belfry }
}

test "a claim refuses only the orders that would harm it, whether its work waits or stands" {
  var growth = growth_with_orders()
  is_built = each(false, true)
  if is_built { build_queue(edit growth) }
  before: Growth = copy growth
  for kind in [PublicWork.piazza, :tower] {
    for spot in [at(20, 9), at(19, 9), at(21, 31)] {
      expect growth.order(kind, spot) == some(:covers(at(20, 9)))
    }

    expect growth.order(kind, at(14, 6)) == (if is_built { Objection.taken } else { :spoken_for })
    expect growth.order(kind, each(at(3, 1), at(48, 30))) == some(:out_of_town)
  }

  expect growth.order(:tower, at(10, 8)) == some(:covers(at(14, 8)))
  expect growth.order(:tower, at(23, 10)) == some(:shades(at(24, 9)))
  expect growth.works == before.works and growth.promised == before.promised

  // These are in a tower's sky, in a wedge and on a route. The wedge leaves no room for floors.
  expect growth.order(:piazza, at(10, 8)) is none
  expect growth.order(:piazza, at(23, 10)) == some(:cut_off)
  expect growth.order(:tower, at(5, 1)) is none
}

test "an order is refused for want of stone, if there's too little for it or for its stairs" {
  kind = each(PublicWork.piazza, PublicWork.tower)
  var poor = with_stone_left(Hill.headland.slope(), if kind == :piazza { 6 } else { 18 })
  expect poor.order(kind, at(5, 20)) == some(:no_stone)

  var growth = with_stone_left(Hill.headland.slope(), 24)
  expect growth.order(kind, at(5, 20)) == some(:cut_off)
  expect growth.order(kind, at(21, 9)) == some(:no_stone)
  expect growth.order(kind, at(5, 1)) is none
}

test "the town grows around its works, on both sides, and leaves their skies empty" {
  set_time_limit(120s)
  var growth = growth_with_orders()
  grow_to_end(edit growth)
  for spot, piece in growth.town.layout.pieces {
    expect piece == :piazza or not (19 <= spot.x <= 21 and spot.y >= 9)
    expect not (spot.x < 14 and spot.y == 8) and not (spot.x == 14 and spot.y > 8)
  }

  homes = growth.town.layout.pieces.filter((_, piece) => piece.door() is not none).keys()
  expect homes.size >= 18 and homes.size == growth.families()
  expect homes.any(home => home.x < 14) and homes.any(home => home.x > 24)
}

// The newest tower has five storeys, or else there's something seaward of each lower belfry.
fn expect_no_lower_tower_would_do(town: Town) {
  (slope, pieces) = (town.layout.slope, town.layout.pieces)
  belfry = pieces.keys().last() else panic("it was just ordered")
  gateway = town.routes.keys().last() else panic("it has a route")
  for y in gateway.y + 4..belfry.y {
    expect slope.heights[..belfry.x].any(height => height > y)
      or pieces.any((spot, piece) => spot.x < belfry.x and spot.y == y and piece != :piazza)
  }
}

test "after any orders, taps and rewinds, each work is whole, in the open and can be walked to" (
  seed: u16,
) {
  set_time_limit(120s)
  var rng = random.new(seed)
  slope = any_slope(edit rng)
  var growth = founded(slope, seed: seed)
  for _ in 0..30 {
    x = rng.between(4, columns - 1)
    wish = at(x, slope.height(x) + rng.below(6))
    if not growth.is_founded() or rng.chance(0.25) {
      _ = growth.invite(wish)
    } else {
      kind = if rng.chance(0.5) { PublicWork.piazza } else { :tower }
      if growth.order(kind, wish) is none {
        expect growth.promised.routes.keys().last() is some(site) and site.distance_to(wish) <= 2
        if kind == :tower { expect_no_lower_tower_would_do(growth.promised) }
      }
    }

    grow(edit growth, rng.below(12))
    for _ in 0..[0, 0, 0, 0, 1, 2][rng.below(6)] { growth.rewind() }
    expect_works_are_whole(growth.promised)
    expect_nobody_shut_in(growth.town)
  }
}

test "a town that never walled off its hill ends as it always has" {
  set_time_limit(120s)
  (hill, x, ending) = each((Hill.cliffs, 24, (26, 152, 152)), (Hill.headland, 47, (27, 158, 127)))
  var growth = founded(hill.slope(), seed: 7, column: x)
  grow_to_end(edit growth)
  expect (growth.families(), room_count(growth.town), Int(growth.town.quarry)) == ending
}
