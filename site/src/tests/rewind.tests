// Rewinding and starting over.
import random
import test_tabs { BrowserTab, becomes_true, css, wait }
import ../hills { Hill }
import ../planning/growth { Growth, heart_of }
import ../rules/grid { Spot, at, columns }
import ../rules/slope { Slope }
import ../rules/town { stone_supply }
import ../world { Choice, Pace, World }
import ./helpers/pixels { color_at, look }
import ./helpers/slopes { any_hill }
import ./helpers/tabs {
  bare_hill_words, bare_ledger, chosen, hold_camera, is_on, ledger, open_with_orders,
  open_with_tower, open_world, pause_at_stone, point_at, refusals, start_over, tap, tap_three_plots,
  wait_for_families,
}
import ./helpers/towns { build_queue, founded, grow }
import ./helpers/worlds {
  ask_for, build_rooms, build_until, rewind_once, rooms_of, run, tapped, three_taps, words_at,
  world_with_orders, world_with_raises,
}

// ## What a press withdraws

test "a press of Rewind withdraws each invitation whose room isn't built, with its stairs" {
  var world = tapped(three_taps)
  built = each(0, 1, 2)
  build_rooms(edit world, built)
  standing = copy world.growth.town
  world.step(0.3)
  world.set_pace(:rewind)
  run(edit world, 2)
  expect world.growth.town == standing and world.plots() == []
  expect world.growth.is_founded() == (built > 0)
}

test "a press with nothing to withdraw begins a rewind, which takes nothing down at once" {
  var world = tapped(three_taps)
  build_rooms(edit world, 3)
  standing = copy world.growth.town
  world.set_pace(:rewind)
  expect world.pace == :rewind
  world.set_pace(:pause)
  run(edit world, 2)
  expect world.growth.town == standing and world.plots() == [] and world.growth.is_founded()
}

test "a withdrawn family leaves no claim behind, even if it waited behind the town's own project" {
  var world = tapped([at(14, 5)])
  while rooms_of(world).is_empty() or world.growth.queue.is_empty() { world.step(0.1) }
  expect world.tap(:square(at(40, 19))) == :accepted
  expect world.tap(:square(at(40, 19))) == :refused(:spoken_for)
  world.set_pace(:rewind)
  expect world.growth.queue == [] and world.tap(:square(at(40, 19))) == :accepted
}

test "a press that withdraws a tower keeps the piazza, however near the masons are to a storey" {
  var world = world_with_orders()
  build_until(edit world, at(14, 5))
  world.step(F32(each(0..4)) * 0.1)
  world.set_pace(:rewind)
  run(edit world, 2)
  expect world.growth.town.quarry == 1226 and world.pace == :pause
}

test "a press withdraws each waiting raise, and leaves those that are built" {
  var world = world_with_raises(3)
  top = each(7..=10)
  build_until(edit world, at(14, top))
  world.set_pace(:rewind)
  run(edit world, 2)
  expect world.plots() == [] and world.growth.promised == world.growth.town
  expect world.growth.town.quarry == [1238, 1218, 1214, 1210][top - 7]
}

fn buildings_of(world: World) -> List<Spot> {
  world.growth.town.layout.pieces.filter((_, piece) => piece.completes_building()).keys()
}

test "whenever Rewind withdraws a tap, every room, work and raise stands until it's pressed again" (
  seed: u16,
) {
  set_time_limit(120s)
  var rng = random.new(seed)
  slope = any_hill(edit rng)
  var world = World(slope, seed), x = rng.between(7, 30)
  for _ in 0..12 {
    if rng.chance(0.6) { x = rng.between(7, 30) }
    choice = Choice.all[rng.below(3)]
    if ask_for(edit world, choice, at(x, slope.height(x))) != :accepted { continue }
    if rng.chance(0.3) { world.set_pace([Pace.pause, :hurry][rng.below(2)]) }
    world.step(F32(rng.between(0, 300)) / 100)
    if rng.chance(0.6) { continue }

    (standing, withdraws) = (buildings_of(world), copy world.growth.has_open_requests)
    world.set_pace(:rewind)
    if withdraws {
      run(edit world, 3)
      expect buildings_of(world) == standing and world.growth.queue == []
      expect world.pace == if standing.is_empty() { Pace.build } else { :pause }
      if standing.is_empty() or rng.chance(0.7) { continue }
      world.set_pace(:rewind)
    }

    world.step(60)
    expect not world.growth.is_founded() and world.pace == :build
  }
}

// ## What a rewind takes down

test "Rewind takes each work back whole, with its claims, whether or not it's finished" {
  var world = world_with_orders()
  build_until(edit world, each(at(14, 5), at(14, 8)))
  expect rewind_once(edit world) == 1226 and world.growth.queue == []
  expect words_at(world, at(10, 8)) is none and words_at(world, at(20, 15)) is not none
  expect rewind_once(edit world) == 1238 and words_at(world, at(20, 15)) is none
}

test "a rewind takes the raises off one at a time, with the sky, and then the tower whole" {
  var world = world_with_raises(3)
  build_until(edit world, at(14, 11))
  run(edit world, each(0, 20))
  while world.growth.town.quarry < 1206 { _ = rewind_once(edit world) }
  for (stone, top) in [(1210, 10), (1214, 9), (1218, 8)] {
    expect rewind_once(edit world) == stone and words_at(world, at(10, top + 1)) is none
    expect ask_for(edit world, :family, at(10, top)) == :refused(:covers(at(14, top)))
  }

  expect words_at(world, at(10, 11)) is none and rewind_once(edit world) == 1238
}

test "rewinding all the way puts every stone back in the quarry" {
  var growth = founded(Hill.headland.slope())
  grow(edit growth, 60)
  expect growth.town.quarry < stone_supply - 120
  while growth.is_founded() { growth.rewind() }
  expect growth.town.quarry == stone_supply and growth.advance() is none
}

test "starting over withdraws every invitation" {
  var world = tapped(three_taps)
  world.start_on(Hill.headland.slope(), 7)
  run(edit world, 20)
  expect world.plots() == [] and world.growth.town.quarry == 1260
}

// ## Where newcomers gather afterward

test "newcomers don't gather by a tap that a rewind has withdrawn" {
  var growth = Growth(Slope.level(), 1)
  expect growth.invite(at(10, 1)) is none
  build_queue(edit growth)
  expect growth.invite(at(45, 1)) is none
  growth.rewind()
  while growth.families() < 3 { _ = growth.advance() }
  expect growth.town.routes.keys().filter(home => home.x > 20) == []
}

test "after any taps and rewinds, newcomers gather by the latest tap whose family hasn't gone" (
  seed: u16,
) {
  set_time_limit(120s)
  var rng = random.new(seed)
  slope = any_hill(edit rng)
  var growth = Growth(slope, seed), taps = List<(Spot, Spot)>()
  for _ in 0..30 {
    x = rng.between(4, columns - 1)
    tap = at(x, slope.height(x) + rng.below(3))
    if rng.chance(0.5) and growth.invite(tap) is none {
      taps.push((tap, growth.queue.last()?.spot else panic("its home is queued")))
    }

    grow(edit growth, rng.below(10))
    for _ in 0..[0, 0, 1, 3][rng.below(4)] { growth.rewind() }
    taps.retain(((_, home)) => growth.promised.routes.has(home))
    if taps.last() is some((latest, _)) { expect heart_of(growth) == latest }
  }
}

// ## On the page

// How blue the middle of each of the three plots is. An outlined one is paler than the woods.
fn plot_tints(tab: BrowserTab) -> List<Int> {
  look(tab)
  [color_at(tab, 30.5, 13.5).b, color_at(tab, 40.5, 19.5).b, color_at(tab, 14.5, 5.5).b]
}

test "the waiting plots are outlined until a rewind withdraws them, and then nobody comes"
    with test_tabs {
  set_time_limit(300s)
  tab = open_world()
  bare = plot_tints(tab)
  tap_three_plots(tab, 0s)
  for k, tint in plot_tints(tab) { expect tint > bare[k] + 25 }

  tab.click("Rewind")
  wait(10s)
  for k, tint in plot_tints(tab) { expect tint < bare[k] + 10 }
  expect ledger(tab) == bare_ledger
  expect tab.is_visible(bare_hill_words)
}

test "once the first family is withdrawn, the next tap founds a town that grows by itself"
    with test_tabs {
  set_time_limit(300s)
  tab = open_world()
  tab.click("Settle")
  wait(1s)
  tab.click("Rewind")
  expect ledger(tab) == bare_ledger
  tap(tab, 22.5, 20)
  wait_for_families(tab, 2, within: 60s)
}

test "Rewind takes back a tower that has two storeys, and then the piazza" with test_tabs {
  set_time_limit(300s)
  tab = open_with_orders()
  pause_at_stone(tab, "42")
  tab.press("r")
  wait(2s)
  expect ledger(tab)[3] == "1,226" and is_on(tab, "Pause")
  point_at(tab, 20.5, 15.5)
  expect tab.is_visible("This sky belongs to the piazza.")
  point_at(tab, 10.5, 8.5)
  expect not tab.has_text(css(".caption"), "belongs")

  tab.press("r")
  pause_at_stone(tab, "22")
  point_at(tab, 20.5, 15.5)
  expect ledger(tab)[3] == "1,238" and not tab.has_text(css(".caption"), "belongs")
}

// The Rossi room and a tower of five storeys stand, and a raise has just been ordered.
fn open_with_waiting_raise() -> BrowserTab {
  tab = open_with_tower()
  tab.press("b")
  pause_at_stone(tab, "42")
  tab.click("Bell tower")
  tap(tab, 14.5, 6.5)
  tab
}

test "a press of Rewind that withdraws a raise stops there, and a second goes on to the bare hill"
    with test_tabs {
  set_time_limit(300s)
  tab = open_with_waiting_raise()
  tab.click("Rewind")
  wait(10s)
  expect ledger(tab) == ["1", "1", "42", "1,218"] and is_on(tab, "Pause")
  point_at(tab, 14.5, 6.5)
  tab.press("1")
  expect tab.is_visible("A bell tower, with 5 storeys.")

  tab.set_frame_rate(30)
  tab.click("Rewind")
  expect becomes_true(1s, () => ledger(tab)[3] == "1,238")
  wait(1s)
  expect ledger(tab) == bare_ledger
}

test "a tap that's accepted ends a rewind" with test_tabs {
  set_time_limit(300s)
  tab = open_world()
  hold_camera(tab)
  tab.click("Settle")
  wait(60s)
  tab.click("Rewind")
  expect tab.is_visible("The stone is going back to the quarry.") and is_on(tab, "Rewind")
  wait(400ms)
  tap(tab, 45.5, 21.5)
  expect refusals(tab) == 0 and is_on(tab, "Build") and not is_on(tab, "Rewind")
}

fn hold(tab: BrowserTab, key: Str) {
  tab.key_down(key)
  for _ in 0..10 {
    wait(200ms)
    tab.key_repeat(key)
  }

  tab.key_up(key)
}

test "holding a key down on Rewind is one press" with test_tabs {
  set_time_limit(300s)
  (tab, key) = (open_with_waiting_raise(), each("r", "enter", "space"))

  // Space only presses a button as it's let go, so the raise has to be kept waiting.
  tab.press("p")
  if key != "r" { tab.focus("Rewind") }
  hold(tab, key)
  wait(10s)
  expect ledger(tab) == ["1", "1", "42", "1,218"] and is_on(tab, "Pause")
  hold(tab, key)
  wait(2s)
  expect ledger(tab) == bare_ledger
}

test "a town can be hurried, and then rewound or taken down" with test_tabs {
  set_time_limit(300s)
  tab = open_world()
  for is_rewound in [true, false] {
    tab.click("Settle")
    tab.press("h")
    expect is_on(tab, "Hurry")
    wait(8s)
    expect (ledger(tab)[1].to_int() else 0) > 20
    if is_rewound {
      tab.click("Rewind")
      wait(10s)
    } else {
      start_over(tab)
    }

    expect ledger(tab) == bare_ledger
  }
}

test "a tap leaves Hurry on, and starting over resets the pace, the choice and the claims"
    with test_tabs {
  set_time_limit(300s)
  tab = open_world()
  hold_camera(tab)
  for label in ["Settle", "Hurry", "Show all claims"] { tab.click(label) }
  tap(tab, 40.5, 19.5)
  expect refusals(tab) == 0 and is_on(tab, "Hurry") and is_on(tab, "Show all claims")

  // The plot is now promised, so that tap was accepted.
  tap(tab, 40.5, 19.5)
  expect tab.is_visible("That plot is spoken for.")

  tab.click("Piazza")
  start_over(tab)
  tab.click("Settle")
  expect chosen(tab) == ["Family"] and is_on(tab, "Build") and not is_on(tab, "Show all claims")
}
