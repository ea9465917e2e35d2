import ../hills { Hill }
import ../rules/grid { at, rows }
import ../rules/pieces { Piece }
import ../rules/slope { shore_columns }
import ../rules/town { stone_supply }
import ../tests/helpers/models {
  can_bring_people_to, expect_nobody_shut_in, expect_works_are_whole,
}
import ../tests/helpers/slopes { any_hill, any_slope, cliff, jagged, slope_of }
import ../tests/helpers/towns {
  build_queue, founded, grow, grow_to_end, growth_with_orders, growth_with_tower, room_count,
  settled_on, storeys_of,
}
import ./survey { Survey, spot_at, square_count }
import ./ways { Ways }

pub fn heart_of(growth: Growth) -> Spot { growth.heart() }

// Spends all but this much of the stone on a block of storerooms, at the inland end.
pub fn with_stone_left(slope: Slope, stone: Int) -> Growth {
  var town = Town(slope)
  for x in reverse 4..columns {
    for y in Int(slope.height(x))..rows {
      if town.quarry > stone { town.build(at(x, y), :room(Room { family: -1 })) }
    }
  }

  past: List<Town> = if stone < stone_supply { [Town(slope)] } else { [] }
  Growth { town, promised: town, past, rng: random.new(1) }
}

test "nothing is built until a family is invited" {
  var growth = Growth(Hill.headland.slope(), 1)
  expect growth.advance() is none and not growth.is_finished
}

test "each hill grows a dense town with every kind of piece, and then rests" {
  set_time_limit(120s)
  var growth = founded(each(Hill.headland, Hill.cliffs, Hill.saddle).slope())
  grow_to_end(edit growth)
  pieces = growth.town.layout.pieces.values()
  expect growth.families() >= 25

  // Rooms take at least three fifths of the supply, at six blocks each.
  expect pieces.count(piece => piece is :room(_)) * 6 >= stone_supply * 3 / 5
  for kind in [Piece.arch, :stair, :terrace, :half_arch(:left)] { expect pieces.has(kind) }
  expect_nobody_shut_in(growth.town)
}

test "on jagged ground, with taps anywhere, nobody is shut in" {
  set_time_limit(120s)
  var rng = random.new(each(0..12))
  var growth = Growth(jagged(edit rng), 1)
  for _ in 0..20 {
    _ = growth.invite(at(rng.between(-2, columns + 2), rng.between(-2, rows + 2)))
    grow(edit growth, rng.below(20))
    if rng.chance(0.2) { growth.rewind() }
    expect_nobody_shut_in(growth.town)
  }
}

test "an invitation into a wedge or onto a route is refused, and names who'd be harmed" {
  var growth = founded(Hill.headland.slope())
  build_queue(edit growth)
  home = growth.town.routes.keys()[0]
  window = growth.town.layout.pieces.get(home)?.window() else panic("a home has a window")
  expect growth.invite(home.beside(window.side).above()) == some(:shades(home))
  expect growth.invite(at(5, 1)) == some(:blocks(home))
  expect growth.works.is_empty()
}

test "a family can settle on top of the tallest sheer cliff" {
  var growth = founded(cliff(each(4, 12)))
  grow(edit growth, 100)
  expect growth.families() > 1
}

test "a first family that's sent down a chasm settles on its rim" {
  var growth = founded(slope_of(x => if x == 20 { 1 } else { 12 }))
  build_queue(edit growth)
  expect growth.town.routes.keys().map(home => home.y) == [12]
}

test "a first family looks as far as it must, though dozens of nearer sites would wall off the hill" {
  heights = [
    1, 1, 1, 1, 1, 1, 1, 4, 9, 14, 8, 3, 1, 5, 7, 9, 7, 8, 6, 3, 1, 5, 2, 6, 1, 1, 1, 1, 4, 9, 16,
    10, 6, 12, 19, 18, 22, 25, 25, 25, 24, 25, 25, 22, 23, 17, 12, 9,
  ]
  var growth = Growth(slope_of(x => heights[x]), 1)
  expect growth.invite(at(8, 9)) is none
  build_queue(edit growth)
  expect growth.families() == 1
}

test "the first tap is accepted at any column of any slope" (seed: u16) {
  set_time_limit(120s)
  var rng = random.new(seed)
  steepest = [2, 6, 25][rng.below(3)]
  slope = jagged(edit rng, least: -steepest, most: steepest + 1)
  for x in shore_columns..columns { expect founded(slope, column: x).is_founded() }
}

// Someone who taps and watches, and keeps their own account of what they're owed. `taps` are those
// whose families haven't come, and the town `is_busy` in the middle of a project of its own.
type Viewer { growth: Growth, taps: List<Spot> = [], is_busy: Bool = false }

fn Viewer.is_owed(self) -> Bool { @is_busy or not @taps.is_empty() }

fn Viewer.tap(edit self, spot: Spot) -> Objection? {
  objection = @growth.invite(spot)
  if objection is none {
    @taps.push(spot)
    expect heart_of(@growth) == spot
  }

  objection
}

fn Viewer.watch_a_piece(edit self) {
  work = @growth.advance() else {
    expect not @is_owed()
    return
  }

  ends_project = work.piece is :room(_) | :terrace
  if @is_busy or @taps.is_empty() {
    @is_busy = not ends_project
  } else if ends_project {
    (tap, family) = (@taps.remove(0), @growth.families() - 1)
    expect work.piece.door() is not none and work.piece.family() == family
    expect family == 0 or (work.spot.x - tap.x).abs() + (work.spot.y - tap.y).abs() <= 2
  }
}

fn Viewer.wait_for_all(edit self) {
  while @is_owed() { @watch_a_piece() }
}

test "quick taps get the same answers and the same homes as taps that wait their turn" (seed: u16) {
  set_time_limit(120s)
  var rng = random.new(seed)
  slope = any_slope(edit rng)
  var hasty = Viewer { growth: Growth(slope, seed) }
  var patient: Viewer = copy hasty
  for _ in 0..24 {
    x = rng.between(4, columns - 1)
    spot = at(x, slope.height(x) + rng.below(5))
    (answer, patient_answer) = (hasty.tap(spot), patient.tap(spot))
    if patient_answer == some(:taken) and hasty.growth.town.layout.is_air(spot) {
      expect answer == some(:spoken_for)
    } else {
      expect answer == patient_answer
    }

    patient.wait_for_all()
    for _ in 0..[0, 0, 1, 3, 30][rng.below(5)] {
      if not hasty.is_owed() {
        expect hasty.growth.town == patient.growth.town
        patient.watch_a_piece()
        patient.wait_for_all()
      }

      hasty.watch_a_piece()
    }
  }

  hasty.wait_for_all()
  expect hasty.growth.town == patient.growth.town
}

// Taps each square that's low enough to build on, from inland down to the harbor, until one is
// refused for want of stone. It's false if the sites run out first.
fn Viewer.tap_until_stone_runs_out(edit self) -> Bool {
  slope = copy @growth.town.layout.slope
  for x in reverse 4..columns {
    for storey in 0..12 {
      if @tap(at(x, slope.height(x) + storey)) == some(:no_stone) { return true }
    }
  }

  false
}

test "however many taps come at once, each that's accepted has its stone and gets its family" {
  set_time_limit(120s)
  var rng = random.new(1)
  slopes = [Slope.level(), cliff(0), jagged(edit rng)] + Hill.all.map(hill => hill.slope())
  stone = each(240, stone_supply)
  var viewer = Viewer { growth: with_stone_left(slopes[each(0..6)], stone) }

  // With a full quarry, the hill has no more sites before it has no more stone.
  expect viewer.tap_until_stone_runs_out() == (stone == 240)
  (accepted, unpromised) = (viewer.taps.size, viewer.growth.promised.quarry)
  expect accepted >= 10 and viewer.growth.town.quarry == stone
  viewer.wait_for_all()
  expect viewer.growth.families() == accepted and viewer.growth.town.quarry == unpromised
}

test "a tap is refused for want of stone if there's enough for its room but not for its stairs" {
  var growth = with_stone_left(Hill.headland.slope(), 24)
  expect growth.invite(at(14, 5)) is none and growth.promised.quarry >= 6
  expect growth.invite(at(30, 13)) == some(:no_stone)
  expect growth.invite(at(8, 20)) == some(:cut_off)
}

test "orders are built in their turn, bring no family, and don't move the town's heart" {
  var growth = growth_with_orders()
  last = growth.works[growth.works.size - 7..].map(work => work.spot)
  expect last == [at(24, 9), at(20, 9), at(14, 4), at(14, 5), at(14, 6), at(14, 7), at(14, 8)]
  build_queue(edit growth)
  expect growth.town.quarry == 1206 and growth.families() == 1 and heart_of(growth) == at(24, 9)
}

test "a second tower has six storeys, to look over the first" {
  var growth = growth_with_orders()
  expect growth.order(:tower, at(15, 4)) is none and growth.promised.quarry == 1206 - 24
  expect growth.works.last() == Work { spot: at(15, 9), piece: :belfry }
}

test "a claim refuses only the orders that would harm it, whether its work waits or stands" {
  var growth = growth_with_orders()
  is_built = each(false, true)
  if is_built { build_queue(edit growth) }
  before: Growth = copy growth
  for kind in [PublicWork.piazza, :tower] {
    for spot in [at(20, 9), at(19, 9), at(21, 31)] {
      expect growth.order(kind, spot) == some(:covers(at(20, 9)))
    }

    expect growth.order(kind, at(14, 6)) == (if is_built { Objection.taken } else { :spoken_for })
    expect growth.order(kind, each(at(3, 1), at(48, 30))) == some(:out_of_town)
  }

  expect growth.order(:tower, at(10, 8)) == some(:covers(at(14, 8)))
  expect growth.order(:tower, at(23, 10)) == some(:shades(at(24, 9)))
  expect growth.works == before.works and growth.promised == before.promised

  // These are in a tower's sky, in a wedge and on a route. The wedge leaves no room for floors.
  expect growth.order(:piazza, at(10, 8)) is none
  expect growth.order(:piazza, at(23, 10)) == some(:cut_off)
  expect growth.order(:tower, at(5, 1)) is none
}

test "an order is refused for want of stone, if there's too little for it or for its stairs" {
  kind = each(PublicWork.piazza, PublicWork.tower)
  var poor = with_stone_left(Hill.headland.slope(), if kind == :piazza { 6 } else { 18 })
  expect poor.order(kind, at(5, 20)) == some(:no_stone)

  var growth = with_stone_left(Hill.headland.slope(), 24)
  expect growth.order(kind, at(5, 20)) == some(:cut_off)
  expect growth.order(kind, at(21, 9)) == some(:no_stone)
  expect growth.order(kind, at(5, 1)) is none
}

test "the town grows around its works, on both sides, and leaves their skies empty" {
  set_time_limit(120s)
  var growth = growth_with_orders()
  grow_to_end(edit growth)
  for spot, piece in growth.town.layout.pieces {
    expect piece == :piazza or not (19 <= spot.x <= 21 and spot.y >= 9)
    expect not (spot.x < 14 and spot.y == 8) and not (spot.x == 14 and spot.y > 8)
  }

  homes = growth.town.layout.pieces.filter((_, piece) => piece.door() is not none).keys()
  expect homes.size >= 18 and homes.size == growth.families()
  expect homes.any(home => home.x < 14) and homes.any(home => home.x > 24)
}

// The newest tower has five storeys, or else there's something seaward of each lower belfry.
fn expect_no_lower_tower_would_do(town: Town) {
  (slope, pieces) = (town.layout.slope, town.layout.pieces)
  belfry = pieces.keys().last() else panic("it was just ordered")
  gateway = town.routes.keys().last() else panic("it has a route")
  for y in gateway.y + 4..belfry.y {
    expect slope.heights[..belfry.x].any(height => height > y)
      or pieces.any((spot, piece) => spot.x < belfry.x and spot.y == y and piece != :piazza)
  }
}

test "after any orders, taps and rewinds, each work is whole, in the open and can be walked to" (
  seed: u16,
) {
  set_time_limit(120s)
  var rng = random.new(seed)
  slope = any_slope(edit rng)
  var growth = founded(slope, seed: seed)
  for _ in 0..30 {
    x = rng.between(4, columns - 1)
    wish = at(x, slope.height(x) + rng.below(6))
    if not growth.is_founded() or rng.chance(0.25) {
      _ = growth.invite(wish)
    } else {
      kind = if rng.chance(0.5) { PublicWork.piazza } else { :tower }
      if growth.order(kind, wish) is none {
        expect growth.promised.routes.keys().last() is some(site) and site.distance_to(wish) <= 2
        if kind == :tower { expect_no_lower_tower_would_do(growth.promised) }
      }
    }

    grow(edit growth, rng.below(12))
    for _ in 0..[0, 0, 0, 0, 1, 2][rng.below(6)] { growth.rewind() }
    expect_works_are_whole(growth.promised)
    expect_nobody_shut_in(growth.town)
  }
}

fn belfries(town: Town) -> List<Spot> {
  town.layout.pieces.filter((_, piece) => piece == :belfry).keys()
}

test "a tap on any storey, built or waiting, promises one more, and each is built in its turn" {
  var growth = growth_with_tower()
  grow(edit growth, each(0, 11, 14))
  for y in [each(4..=8), 9, 6] { expect growth.raise(at(14, y)) is none }
  expect belfries(growth.promised) == [at(14, 11)] and growth.promised.quarry == 1206

  grow(edit growth, growth.works.size - 3)
  for y in 8..=10 {
    expect belfries(growth.town) == [at(14, y)]
    expect growth.advance() == Work { spot: at(14, y + 1), piece: :belfry }
  }

  expect growth.town == growth.promised and heart_of(growth) == at(24, 9)
}

test "a tower can be raised to 12 storeys, and a tap beyond that changes nothing" {
  var growth = growth_with_tower()
  for _ in 0..7 { expect growth.raise(at(14, 6)) is none }
  expect belfries(growth.promised) == [at(14, 15)] and growth.promised.quarry == 1190
  before: Growth = copy growth
  expect growth.raise(at(14, each(4, 15))) == some(:too_tall)
  expect growth.works == before.works and growth.promised == before.promised
  expect growth.order(:tower, at(14, 16)) == some(:covers(at(14, 15)))
}

test "a raised tower's old row is free at once, and its new sky stays empty to the end" {
  set_time_limit(120s)
  var growth = growth_with_tower()
  for _ in 0..3 { expect growth.raise(at(14, 6)) is none }
  if each("waiting", "built") == "built" { build_queue(edit growth) }
  for spot in [at(10, 11), at(14, 12)] { expect growth.invite(spot) == some(:covers(at(14, 11))) }
  expect growth.promised.sky_claiming(at(10, 8), :arch) is none

  grow_to_end(edit growth)
  built = growth.town.layout.pieces.keys()
  expect built.any(spot => spot.x < 14 and spot.y == 8)
  expect not built.any(spot => (spot.x < 14 and spot.y == 11) or (spot.x == 14 and spot.y > 11))
}

test "a tower can rise into another's sky only once that one's raise is promised" {
  var growth = growth_with_tower()
  expect growth.order(:tower, at(15, 4)) is none
  expect growth.raise(at(14, 4)) == some(:covers(at(15, 9)))
  expect growth.raise(at(15, 4)) is none and growth.raise(at(14, 4)) is none
  build_queue(edit growth)
  expect belfries(growth.town) == [at(14, 9), at(15, 10)]
}

test "a raise needs 4 blocks that aren't promised" {
  var growth = with_stone_left(Slope.level(), each(24, 30))
  expect growth.order(:tower, at(5, 1)) is none
  while growth.promised.quarry >= 4 { expect growth.raise(at(5, 1)) is none }
  expect growth.raise(at(5, 1)) == some(:no_stone)
}

// What a raise should leave, by the ticket's words, or none if it should be refused.
fn plainly_raised(town: Town, x: Int) -> Map<Spot, Piece>? {
  var pieces = town.layout.pieces
  storeys = pieces.keys().filter(spot => spot.x == x and pieces.get(spot)?.is_storey() == true)
  y = (try storeys.map(spot => spot.y).max()) + 1
  if storeys.size == 12 or y == 32 or town.quarry < 4 { return none }
  for spot, piece in town.layout.pieces {
    if piece == :belfry and spot.x > x and spot.y == y { return none }
    window = piece.window() else continue
    (out, up) = ((x - spot.x) * window.side.step, y - spot.y)
    if (out == 1 and up >= 0) or (window.is_wide and out == 2 and 1 <= up <= 2) { return none }
  }

  raised = with_works(town, [Work { spot: at(x, y), piece: :belfry }]) else panic("it's lawful")
  if not can_bring_people_to(raised, 44) { return none }
  pieces[at(x, y - 1)] = :shaft
  pieces[at(x, y)] = :belfry
  pieces
}

// Any square that can no longer be built on is one that no way had a use for, as a floor or a pier.
fn expect_no_way_is_lost(earlier: Town, later: Town) {
  (before, after) = (Survey(earlier), Survey(later))
  ways = Ways(before)
  for spot in List.filled_by(square_count, spot_at) {
    if before.at(spot).is_passable() { expect after.at(spot).is_passable() }
    if not before.is_free(spot) or after.is_free(spot) { continue }
    for y in spot.y + 1..rows { expect ways.cost_to(at(spot.x, y)) is none }
  }
}

test "among any orders and rewinds, a raise adds one storey if it harms nobody, and walls off nothing" (
  seed: u16,
) {
  set_time_limit(120s)
  var rng = random.new(seed)
  slope = any_slope(edit rng)
  var growth = founded(slope, seed: seed)
  for _ in 0..50 {
    x = rng.between(4, 24)
    wish = at(x, slope.height(x) + rng.below(9))
    before: Growth = copy growth
    storeys = storeys_of(before.promised)
    if not growth.is_founded() or rng.chance(0.3) {
      _ = growth.invite(wish)
    } else if storeys.is_empty() or rng.chance(0.2) {
      _ = growth.order(:tower, wish)
    } else {
      storey = storeys[rng.below(storeys.size)]
      expected = plainly_raised(before.promised, storey.x)
      expect (growth.raise(storey) is none) == (expected is not none)
      expect growth.promised.layout.pieces == (expected else before.promised.layout.pieces)
      if expected is not none { expect_no_way_is_lost(before.promised, growth.promised) }
    }

    grow(edit growth, [0, 0, 3, 20][rng.below(4)])
    if rng.chance(0.1) { growth.rewind() }
    expect_works_are_whole(growth.promised)
  }

  build_queue(edit growth)
  expect growth.town == growth.promised
}

test "a work at the foot of the last rise goes where it leaves a way to the summit" {
  set_time_limit(120s)
  (hill, kind, wish, above) = each(
    (Hill.cliffs, PublicWork.piazza, at(37, 20), at(41, 23)),
    (Hill.headland, PublicWork.piazza, at(40, 19), at(45, 21)),
    (Hill.headland, PublicWork.tower, at(40, 19), at(45, 21)),
    (Hill.saddle, PublicWork.piazza, at(40, 16), at(45, 21)),
    (Hill.saddle, PublicWork.tower, at(40, 16), at(45, 21)),
  )

  var growth = settled_on(hill)
  expect growth.order(kind, wish) is none
  expect growth.promised.routes.keys().last() is some(site) and site.distance_to(wish) <= 2
  expect growth.invite(above) is none
  grow_to_end(edit growth)
  expect growth.town.layout.pieces.any((spot, piece) => spot.x >= 44 and piece is :room(_))
}

test "a first home on the edge of a cliff leaves a way past it for a second" {
  var growth = Growth(cliff(37), 7)
  for x in [37, 45] { expect growth.invite(at(x, 25)) is none }
  build_queue(edit growth)
  expect growth.families() == 2
}

test "a town that never walled off its hill ends as it always has" {
  set_time_limit(120s)
  (hill, x, ending) = each((Hill.cliffs, 24, (26, 152, 152)), (Hill.headland, 47, (27, 158, 127)))
  var growth = founded(hill.slope(), seed: 7, column: x)
  grow_to_end(edit growth)
  expect (growth.families(), room_count(growth.town), Int(growth.town.quarry)) == ending
}

// Each of the town's own projects is promised whole, before its first piece is built.
fn grow_with_way_open(edit growth: Growth, pieces: Int) {
  for _ in 0..pieces {
    begins_project = growth.works.is_empty()
    if growth.advance() is none { return }
    if begins_project { expect can_bring_people_to(growth.promised, 44) }
  }
}

test "a town that gathers by the top of the Cliffs leaves a way to column 44 after each project" {
  set_time_limit(120s)
  var growth = settled_on(:cliffs)
  expect growth.invite(at(40, 23)) is none and can_bring_people_to(growth.promised, 44)
  grow_with_way_open(edit growth, 1000)
  expect growth.is_finished
}

// A plain or a gentle rise, with a sheer step somewhere near the inland end.
fn stepped(edit rng: Rng) -> Slope {
  (edge, run, top) = (rng.between(34, 45), rng.between(3, 40), rng.between(8, 26))
  slope_of(x => if x < edge { 1 + x / run } else { top })
}

test "after any home, work or raise, and whatever the town adds, there's a way to column 44" (
  seed: u16,
) {
  set_time_limit(120s)
  var rng = random.new(seed)
  slope = match rng.below(3) {
    0 => jagged(edit rng)
    1 => stepped(edit rng)
    else => any_hill(edit rng)
  }

  var growth = Growth(slope, seed)
  for _ in 0..16 {
    x = rng.between(if rng.chance(0.7) { 34 } else { 7 }, columns - 1)
    wish = at(x, slope.height(x) + rng.below(3))
    storeys = storeys_of(growth.promised)
    if not growth.is_founded() or rng.chance(0.4) {
      _ = growth.invite(wish)
    } else if storeys.is_empty() or rng.chance(0.6) {
      _ = growth.order(if rng.chance(0.5) { :piazza } else { :tower }, wish)
    } else {
      _ = growth.raise(storeys[rng.below(storeys.size)])
    }

    expect can_bring_people_to(growth.promised, 44)
    grow_with_way_open(edit growth, [0, 0, growth.works.size + 12][rng.below(3)])
  }
}

test "a raise is refused if the search would then find no way to column 44" {
  set_time_limit(120s)
  var growth = settled_on(:headland)
  expect growth.order(:tower, at(21, 9)) is none and growth.invite(at(43, 21)) is none
  grow(edit growth, 81)
  expect growth.raise(at(21, 9)) == some(:cut_off) and can_bring_people_to(growth.promised, 44)
  expect plan_of_tap(growth.promised, :tower, at(21, 9)) is none
}
