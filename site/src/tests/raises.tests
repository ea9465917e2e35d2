// Raising a tower.
import random
import shading { vec2 }
import test_tabs { BrowserTab, css, wait }
import ../draw/marks
import ../planning/growth { Growth, heart_of, with_stone_left }
import ../planning/plans { Placement }
import ../planning/survey { Survey, spot_of_index, square_count }
import ../planning/trial { town_after }
import ../planning/ways { Ways }
import ../rules/grid { Spot, at, columns, rows }
import ../rules/pieces { Piece }
import ../rules/slope { Slope }
import ../rules/town { Town }
import ../world { Choice, World }
import ./helpers/models { can_bring_people_to, expect_works_are_whole }
import ./helpers/pixels { color_at, detail, look }
import ./helpers/slopes { any_slope, slope_of }
import ./helpers/tabs {
  chosen, cursor_start, hold_camera, is_on, ledger, open_with_tower, open_world, pause_at_stone,
  point_at, raise_words, refusals, steer, stroke, tap, too_tall_words, touch,
}
import ./helpers/towns { build_queue, founded, grow, grow_to_end, growth_with_tower, storeys_of }
import ./helpers/worlds {
  aim_at, ask_for, bright_marks, build_until, outlined, rewind_once, run_to_end, tapped, words_at,
  world_with_orders, world_with_raises,
}

// ## What's accepted

fn belfries(town: Town) -> List<Spot> {
  town.layout.pieces.filter((_, piece) => piece == :belfry).keys()
}

test "a tap on any storey, built or waiting, promises one more, and each is built in its turn" {
  var growth = growth_with_tower()
  grow(edit growth, each(0, 11, 14))
  for y in [each(4..=8), 9, 6] { expect growth.raise(at(14, y)) is none }
  expect belfries(growth.promised) == [at(14, 11)] and growth.promised.quarry == 1206

  grow(edit growth, growth.queue.size - 3)
  for y in 8..=10 {
    expect belfries(growth.town) == [at(14, y)]
    expect growth.advance() == Placement { spot: at(14, y + 1), piece: :belfry }
  }

  expect growth.town == growth.promised and heart_of(growth) == at(24, 9)
}

test "a tower can be raised to 12 storeys, and a tap beyond that changes nothing" {
  var growth = growth_with_tower()
  for _ in 0..7 { expect growth.raise(at(14, 6)) is none }
  expect belfries(growth.promised) == [at(14, 15)] and growth.promised.quarry == 1190
  before: Growth = copy growth
  expect growth.raise(at(14, each(4, 15))) == some(:too_tall)
  expect growth.queue == before.queue and growth.promised == before.promised
  expect growth.order(:tower, at(14, 16)) == some(:covers(at(14, 15)))
}

test "a raised tower's old row is free at once, and its new sky stays empty to the end" {
  set_time_limit(120s)
  var growth = growth_with_tower()
  for _ in 0..3 { expect growth.raise(at(14, 6)) is none }
  if each("waiting", "built") == "built" { build_queue(edit growth) }
  for spot in [at(10, 11), at(14, 12)] { expect growth.invite(spot) == some(:covers(at(14, 11))) }
  expect growth.promised.sky_claiming(at(10, 8), :arch) is none

  grow_to_end(edit growth)
  built = growth.town.layout.pieces.keys()
  expect built.any(spot => spot.x < 14 and spot.y == 8)
  expect not built.any(spot => (spot.x < 14 and spot.y == 11) or (spot.x == 14 and spot.y > 11))
}

test "a tower can rise into another's sky only once that one's raise is promised" {
  var growth = growth_with_tower()
  expect growth.order(:tower, at(15, 4)) is none
  expect growth.raise(at(14, 4)) == some(:covers(at(15, 9)))
  expect growth.raise(at(15, 4)) is none and growth.raise(at(14, 4)) is none
  build_queue(edit growth)
  expect belfries(growth.town) == [at(14, 9), at(15, 10)]
}

test "a raise needs 4 blocks that aren't promised" {
  var growth = with_stone_left(Slope.level(), each(24, 30))
  expect growth.order(:tower, at(5, 1)) is none
  while growth.promised.quarry >= 4 { expect growth.raise(at(5, 1)) is none }
  expect growth.raise(at(5, 1)) == some(:no_stone)
}

test "a raise wakes a finished town" {
  set_time_limit(120s)
  var world = tapped([at(24, 9)])
  expect ask_for(edit world, :tower, at(47, 21)) == :accepted
  run_to_end(edit world)
  stone = copy world.growth.town.quarry
  expect ask_for(edit world, :tower, at(47, 23)) == :accepted
  world.step(1.2)
  expect world.growth.town.quarry == stone - 4
}

test "as many towers as fit are raised as far as they go, all at once, and built and rewound" {
  set_time_limit(120s)
  slope = slope_of(x => x / 2 - 2)
  var world = World(slope, 7), raises = 0
  expect world.tap(:square(at(47, 0))) == :accepted
  for x in 4..columns { _ = ask_for(edit world, :tower, at(x, slope.height(x))) }
  for gateway in world.growth.promised.routes.keys()[1..].reversed() {
    while ask_for(edit world, :tower, gateway) == :accepted { raises += 1 }
  }

  promised = copy world.growth.promised
  expect raises >= 100
  while world.growth.has_open_requests { world.step(0.1) }
  expect world.growth.town == promised
  for k in 1..=raises { expect rewind_once(edit world) == promised.quarry + 4 * k }
}

// ## Against a plain model

// What a raise should leave, by README.md's words, or none if it should be refused.
fn plainly_raised(town: Town, x: Int) -> Map<Spot, Piece>? {
  var pieces = town.layout.pieces
  storeys = pieces.keys().filter(spot => spot.x == x and pieces.get(spot)?.is_storey() == true)
  y = (try storeys.map(spot => spot.y).max()) + 1
  if storeys.size == 12 or y == 32 or town.quarry < 4 { return none }
  for spot, piece in town.layout.pieces {
    if piece == :belfry and spot.x > x and spot.y == y { return none }
    window = piece.window() else continue
    (out, up) = ((x - spot.x) * window.side.step, y - spot.y)
    if (out == 1 and up >= 0) or (window.is_wide and out == 2 and 1 <= up <= 2) { return none }
  }

  raised =
    town_after(town, [Placement { spot: at(x, y), piece: :belfry }]) else panic("it's lawful")
  if not can_bring_people_to(raised, 44) { return none }
  pieces[at(x, y - 1)] = :shaft
  pieces[at(x, y)] = :belfry
  pieces
}

// Any square that can no longer be built on is one that no way had a use for, as a floor or a pier.
fn expect_no_way_is_lost(earlier: Town, later: Town) {
  (before, after) = (Survey(earlier), Survey(later))
  ways = Ways(before)
  for spot in List.filled_by(square_count, spot_of_index) {
    if before.at(spot).is_passable() { expect after.at(spot).is_passable() }
    if not before.is_free(spot) or after.is_free(spot) { continue }
    for y in spot.y + 1..rows { expect ways.cost_to(at(spot.x, y)) is none }
  }
}

test "among any orders and rewinds, a raise adds one storey if it harms nobody, and walls off nothing" (
  seed: u16,
) {
  set_time_limit(120s)
  var rng = random.new(seed)
  slope = any_slope(edit rng)
  var growth = founded(slope, seed: seed)
  for _ in 0..50 {
    x = rng.between(4, 24)
    wish = at(x, slope.height(x) + rng.below(9))
    before: Growth = copy growth
    storeys = storeys_of(before.promised)
    if not growth.is_founded() or rng.chance(0.3) {
      _ = growth.invite(wish)
    } else if storeys.is_empty() or rng.chance(0.2) {
      _ = growth.order(:tower, wish)
    } else {
      storey = storeys[rng.below(storeys.size)]
      expected = plainly_raised(before.promised, storey.x)
      expect (growth.raise(storey) is none) == (expected is not none)
      expect growth.promised.layout.pieces == (expected else before.promised.layout.pieces)
      if expected is not none { expect_no_way_is_lost(before.promised, growth.promised) }
    }

    grow(edit growth, [0, 0, 3, 20][rng.below(4)])
    if rng.chance(0.1) { growth.rewind() }
    expect_works_are_whole(growth.promised)
  }

  build_queue(edit growth)
  expect growth.town == growth.promised
}

// ## What the viewer sees

test "pointing at any storey outlines the square above the belfry, until the tower has 12" {
  var world = world_with_raises(0)
  if each("waiting", "built") == "built" { build_until(edit world, at(14, 8)) }
  for top in 8..=15 {
    for y in 4..=top {
      aim_at(edit world, :tower, at(14, y))
      expect world.outline()?.map(placement => placement.spot)
        == if top < 15 { some([at(14, top + 1)]) } else { none }
      expect outlined(world, true).has(at(14, top + 1)) == (top < 15)
    }

    expect world.tap(:square(at(14, 4))) == if top < 15 { :accepted } else { :refused(:too_tall) }
  }

  expect world.choice == :tower and words_at(world, at(14, 6)) == "A bell tower, with 12 storeys."
}

test "with Family or Piazza chosen, a waiting tower is spoken for, and so is its raise" {
  var world = world_with_raises(1)
  for choice in [Choice.family, :piazza] {
    for y in 4..=9 {
      aim_at(edit world, choice, at(14, y))
      expect world.outline() is none and world.tap(:square(at(14, y))) == :refused(:spoken_for)
    }
  }
}

test "a window that has come to look over a tower refuses its raise, and is shown beforehand" {
  set_time_limit(120s)
  var world = world_with_orders()
  run_to_end(edit world)
  world.step(10)
  wedge_mark = (marks.Shape.narrow_wedge, vec2(15, 9.5))
  for choice in Choice.all {
    aim_at(edit world, choice, at(14, 4))
    expect world.outline() is none and bright_marks(world).has(wedge_mark) == (choice == :tower)
  }

  expect world.tap(:square(at(14, 4))) == :refused(:shades(at(15, 9)))
  expect world.protest() == some(:sky(at(15, 9))) and world.growth.is_finished
}

// ## On the page

fn raise_tower(tab: BrowserTab, times: Int) {
  tab.click("Bell tower")
  for _ in 0..times {
    point_at(tab, 14.5, 6.5)
    expect tab.is_visible(raise_words)
    tap(tab, 14.5, 6.5)
    expect chosen(tab) == ["Bell tower"] and is_on(tab, "Build")
    tab.press("p")
  }
}

// The outline is green over the violet of the tower's own sky.
fn is_outlined_in_sky(tab: BrowserTab, y: F64) -> Bool {
  color = color_at(tab, 14.5, y)
  color.g > 220 and color.g > color.b
}

fn is_spire(tab: BrowserTab, spot: Spot) -> Bool {
  color = detail(tab, spot, 0.5, 0.2)
  color.g > color.r + 60 and color.g > color.b
}

test "three taps raise a waiting tower by three storeys, and its spire and its sky go up with it"
    with test_tabs {
  set_time_limit(300s)
  tab = open_with_tower()
  tab.click("Bell tower")
  point_at(tab, 14.5, 6.5)
  look(tab)
  expect is_outlined_in_sky(tab, 9.5) and not is_outlined_in_sky(tab, 10.5)
  raise_tower(tab, 3)
  for stone in ["0", "54"] {
    if stone != "0" { tab.press("b") }
    pause_at_stone(tab, stone)
    tab.click("Family")
    for (x, y) in [(10.5, 11.5), (14.5, 12.5)] {
      tap(tab, x, y)
      expect tab.is_visible("That would hide the bell tower from the sea.")
      wait(10s)
    }

    point_at(tab, 10.5, 8.5)
    expect not tab.has_text(css(".caption"), "belongs")
  }

  expect ledger(tab) == ["1", "1", "54", "1,206"]
  point_at(tab, 40, 5)
  tab.resize(1120, 760)
  look(tab)
  expect [9, 10, 11, 12].filter(y => is_spire(tab, Spot { x: 14, y })) == [12]
}

test "an eighth raise is neither outlined nor accepted" with test_tabs {
  set_time_limit(300s)
  tab = open_with_tower()
  raise_tower(tab, 7)
  look(tab)
  expect tab.is_visible("A bell tower, with 12 storeys.") and not is_outlined_in_sky(tab, 16.5)
  tap(tab, 14.5, 6.5)
  expect tab.is_visible(too_tall_words) and chosen(tab) == ["Bell tower"]
  expect is_on(tab, "Pause")
  tab.press("b")
  pause_at_stone(tab, "70")
  expect ledger(tab) == ["1", "1", "70", "1,190"]
}

test "only Bell tower raises a built tower, a keyboard can do it, and Rewind withdraws just that"
    with test_tabs {
  set_time_limit(300s)
  tab = open_with_tower()
  tab.press("b")
  pause_at_stone(tab, "42")
  for label in ["Piazza", "Family"] {
    tab.click(label)
    tap(tab, 14.5, 6.5)
    expect tab.is_visible("A bell tower, with 5 storeys.") and refusals(tab) == 0
  }

  tab.press_in(css("canvas"), "3")
  steer(tab, cursor_start, at(14, 6))
  expect tab.is_visible(raise_words)
  tab.press("enter")
  tab.press("1")
  expect tab.is_visible("A bell tower, with 6 storeys.")
  tab.press("r")
  wait(2s)
  expect tab.is_visible("A bell tower, with 5 storeys.") and ledger(tab)[3] == "1,218"
}

test "a finger can raise a tower on the summit twice, to the top of the town" with test_tabs {
  set_time_limit(300s)
  tab = open_world()
  stroke(tab, (48, 30), (40, 30))
  hold_camera(tab)
  tab.click("Settle")
  tab.click("Bell tower")
  touch(tab, 44.5, 25.5)
  tab.click("Bell tower")
  for _ in 0..2 { touch(tab, 44.5, 27.5) }
  expect chosen(tab) == ["Bell tower"] and refusals(tab) == 0
  touch(tab, 44.5, 31.5)
  expect tab.is_visible(too_tall_words) and tab.is_visible("A bell tower, with 7 storeys.")
}
