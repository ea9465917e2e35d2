// Inviting families.
import random
import test_tabs { wait }
import ../hills { Hill }
import ../planning/growth { Growth, heart_of, with_stone_left }
import ../rules/grid { Spot, at, columns }
import ../rules/slope { Slope, shore_columns }
import ../rules/town { Objection, stone_supply }
import ./helpers/pixels { color_at, look, shows_route_in_red }
import ./helpers/slopes { any_slope, cliff, jagged, slope_of }
import ./helpers/tabs {
  bare_ledger, hold_camera, ledger, open_world, point_at, tap, tap_three_plots, wait_for_families,
}
import ./helpers/towns { build_queue, founded, grow }
import ./helpers/worlds { build_rooms, rooms_of, run, tapped, three_taps }

// ## The first family

test "a family can settle on top of the tallest sheer cliff" {
  var growth = founded(cliff(each(4, 12)))
  grow(edit growth, 100)
  expect growth.families() > 1
}

test "a first family that's sent down a chasm settles on its rim" {
  var growth = founded(slope_of(x => if x == 20 { 1 } else { 12 }))
  build_queue(edit growth)
  expect growth.town.routes.keys().map(home => home.y) == [12]
}

test "a first family looks as far as it must, though dozens of nearer sites would wall off the hill" {
  heights = [
    1, 1, 1, 1, 1, 1, 1, 4, 9, 14, 8, 3, 1, 5, 7, 9, 7, 8, 6, 3, 1, 5, 2, 6, 1, 1, 1, 1, 4, 9, 16,
    10, 6, 12, 19, 18, 22, 25, 25, 25, 24, 25, 25, 22, 23, 17, 12, 9,
  ]
  var growth = Growth(slope_of(x => heights[x]), 1)
  expect growth.invite(at(8, 9)) is none
  build_queue(edit growth)
  expect growth.families() == 1
}

test "the first tap is accepted at any column of any slope" (seed: u16) {
  set_time_limit(120s)
  var rng = random.new(seed)
  steepest = [2, 6, 25][rng.below(3)]
  slope = jagged(edit rng, least: -steepest, most: steepest + 1)
  for x in shore_columns..columns { expect founded(slope, column: x).is_founded() }
}

// ## Refusals

test "an invitation into a wedge or onto a route is refused, and names who'd be harmed" {
  var growth = founded(Hill.headland.slope())
  build_queue(edit growth)
  home = growth.town.routes.keys()[0]
  window = growth.town.layout.pieces.get(home)?.window() else panic("a home has a window")
  expect growth.invite(home.beside(window.side).above()) == some(:shades(home))
  expect growth.invite(at(5, 1)) == some(:blocks(home))
  expect growth.queue.is_empty()
}

test "a tap is refused for want of stone if there's enough for its room but not for its stairs" {
  var growth = with_stone_left(Hill.headland.slope(), 24)
  expect growth.invite(at(14, 5)) is none and growth.promised.quarry >= 6
  expect growth.invite(at(30, 13)) == some(:no_stone)
  expect growth.invite(at(8, 20)) == some(:no_site)
}

test "a waiting family's plots and claims are kept for it" {
  var world = tapped([at(30, 13)])
  expect world.tap(:square(at(12, 3))) == :refused(:blocks(at(30, 13)))
  expect world.protest() == some(:path(at(30, 13)))
  expect world.tap(:square(at(29, 15))) == :refused(:shades(at(30, 13)))
  expect world.protest() == some(:sky(at(30, 13)))
  expect world.tap(:square(at(29, 31))) == :refused(:shades(at(30, 13)))
  for plot in world.plots() { expect world.tap(:square(plot)) == :refused(:spoken_for) }
  build_rooms(edit world, 1)
  expect rooms_of(world) == [(at(30, 13), 0)]
}

// ## The queue

test "three quick taps bring three families, in order, before anyone adds a room" {
  var world = tapped(three_taps, seconds_apart: each(1, 0))
  build_rooms(edit world, 3)
  expect rooms_of(world) == [(at(30, 13), 0), (at(40, 19), 1), (at(14, 5), 2)]
  expect world.growth.town.quarry == 1187
}

test "all that's waiting is outlined, and a pause withdraws none of it" {
  var world = tapped(three_taps)
  plots = world.plots()
  world.set_pace(:pause)
  run(edit world, 60)
  expect world.plots() == plots
  world.set_pace(:build)
  build_rooms(edit world, 3)
  expect world.growth.town.layout.pieces.keys() == plots and plots.last() == at(14, 5)
}

// Someone who taps and watches, and keeps their own account of what they're owed. `taps` are those
// whose families haven't come, and the town `is_busy` in the middle of a project of its own.
type Viewer { growth: Growth, taps: List<Spot> = [], is_busy: Bool = false }

fn Viewer.is_owed(self) -> Bool { @is_busy or not @taps.is_empty() }

fn Viewer.tap(edit self, spot: Spot) -> Objection? {
  objection = @growth.invite(spot)
  if objection is none {
    @taps.push(spot)
    expect heart_of(@growth) == spot
  }

  objection
}

fn Viewer.watch_a_piece(edit self) {
  placement = @growth.advance() else {
    expect not @is_owed()
    return
  }

  ends_project = placement.piece is :room(_) | :terrace
  if @is_busy or @taps.is_empty() {
    @is_busy = not ends_project
  } else if ends_project {
    (tap, family) = (@taps.remove(0), @growth.families() - 1)
    expect placement.piece.door() is not none and placement.piece.family() == family
    expect family == 0 or (placement.spot.x - tap.x).abs() + (placement.spot.y - tap.y).abs() <= 2
  }
}

fn Viewer.wait_for_all(edit self) {
  while @is_owed() { @watch_a_piece() }
}

test "quick taps get the same answers and the same homes as taps that wait their turn" (seed: u16) {
  set_time_limit(120s)
  var rng = random.new(seed)
  slope = any_slope(edit rng)
  var hasty = Viewer { growth: Growth(slope, seed) }
  var patient: Viewer = copy hasty
  for _ in 0..24 {
    x = rng.between(4, columns - 1)
    spot = at(x, slope.height(x) + rng.below(5))
    (answer, patient_answer) = (hasty.tap(spot), patient.tap(spot))
    if patient_answer == some(:taken) and hasty.growth.town.layout.is_air(spot) {
      expect answer == some(:spoken_for)
    } else {
      expect answer == patient_answer
    }

    patient.wait_for_all()
    for _ in 0..[0, 0, 1, 3, 30][rng.below(5)] {
      if not hasty.is_owed() {
        expect hasty.growth.town == patient.growth.town
        patient.watch_a_piece()
        patient.wait_for_all()
      }

      hasty.watch_a_piece()
    }
  }

  hasty.wait_for_all()
  expect hasty.growth.town == patient.growth.town
}

// Taps each square that's low enough to build on, from inland down to the harbor, until one is
// refused for want of stone. It's false if the sites run out first.
fn Viewer.tap_until_stone_runs_out(edit self) -> Bool {
  slope = copy @growth.town.layout.slope
  for x in reverse 4..columns {
    for storey in 0..12 {
      if @tap(at(x, slope.height(x) + storey)) == some(:no_stone) { return true }
    }
  }

  false
}

test "however many taps come at once, each that's accepted has its stone and gets its family" {
  set_time_limit(120s)
  var rng = random.new(1)
  slopes = [Slope.level(), cliff(0), jagged(edit rng)] + Hill.all.map(hill => hill.slope())
  stone = each(240, stone_supply)
  var viewer = Viewer { growth: with_stone_left(slopes[each(0..6)], stone) }

  // With a full quarry, the hill has no more sites before it has no more stone.
  expect viewer.tap_until_stone_runs_out() == (stone == 240)
  (accepted, unpromised) = (viewer.taps.size, viewer.growth.promised.quarry)
  expect accepted >= 10 and viewer.growth.town.quarry == stone
  viewer.wait_for_all()
  expect viewer.growth.families() == accepted and viewer.growth.town.quarry == unpromised
}

// ## On the page

test "the first family's room stands on the ground under the tap" with test_tabs {
  set_time_limit(300s)
  tab = open_world()
  hold_camera(tab)
  tap(tab, 22.5, 20)
  wait(7s)
  look(tab)
  expect color_at(tab, 22.5, 9.15).is_yellow() and not color_at(tab, 22.5, 8.5).is_yellow()
}

test "the plot is marked out before its room is built" with test_tabs {
  set_time_limit(300s)
  tab = open_world()
  hold_camera(tab)
  look(tab)
  woods = color_at(tab, 22.5, 9.5)
  tap(tab, 22.5, 20)
  look(tab)
  expect color_at(tab, 22.5, 9.5).b > woods.b + 25
}

test "three quick taps bring the Rossis, the Amatos and the Bassos" with test_tabs {
  set_time_limit(300s)
  tab = open_world()
  tap_three_plots(tab, each(1s, 0s))
  wait_for_families(tab, 3)
  expect ledger(tab) == ["3", "3", "73", "1,187"]
  for (x, y, name) in [(30.5, 13.5, "Rossi"), (40.5, 19.5, "Amato"), (14.5, 5.5, "Basso")] {
    point_at(tab, x, y)
    expect tab.is_visible("Home of the {name} family, with 1 room.")
  }
}

test "a family that's still waiting objects by name, and its claim turns red" with test_tabs {
  set_time_limit(300s)
  tab = open_world()
  hold_camera(tab)
  tap(tab, 30.5, 13.5)
  tab.click("Pause")
  look(tab)
  expect not color_at(tab, 29.7, 15.2).is_red()
  expect not shows_route_in_red(tab)

  tap(tab, 12.5, 3.5)
  look(tab)
  expect tab.is_visible("That would block the Rossi family's way to the harbor.")
  expect shows_route_in_red(tab)

  tap(tab, 29.5, 15.5)
  look(tab)
  expect tab.is_visible("That would take the Rossi family's daylight.")
  expect color_at(tab, 29.7, 15.2).is_red()

  // In so small a window, the two notices cover the plot until they fade.
  wait(6s)
  tap(tab, 30.5, 13.5)
  expect tab.is_visible("That plot is spoken for.") and ledger(tab) == bare_ledger
  tab.click("Build")
  wait_for_families(tab, 1)
  point_at(tab, 30.5, 13.5)
  expect tab.is_visible("Home of the Rossi family, with 1 room.")
}
