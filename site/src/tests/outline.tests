// The outline of what a tap would build.
import random
import test_tabs { css, wait }
import ../hills { Hill }
import ../rules/grid { at }
import ../rules/slope { Slope }
import ../world { Choice, Pace, World }
import ./helpers/pixels { color_at, look }
import ./helpers/slopes { any_hill }
import ./helpers/tabs {
  hold_camera, ledger, open_with_orders, open_world, pause_at_stone, point_at, tap, touch,
  wait_for_families,
}
import ./helpers/worlds {
  aim_at, ask_for, finished_world, outlined, rooms_of, tapped, world_with_orders,
}

test "pointing outlines what a tap would build, and the building is bolder, then and as it waits" {
  var world = tapped([at(24, 9)])
  stairs = outlined(world, false)
  expect stairs.size == 8 and outlined(world, true) == [at(24, 9)]
  aim_at(edit world, :piazza, at(20, 9))
  expect outlined(world, true) == [at(24, 9), at(19, 9), at(20, 9), at(21, 9)]
  expect world.tap(:square(at(20, 9))) == :accepted
  waiting = outlined(world, true)
  expect waiting == [at(24, 9), at(19, 9), at(20, 9), at(21, 9)]

  aim_at(edit world, :tower, at(14, 4))
  expect outlined(world, true) == waiting + List.filled_by(5, k => at(14, 4 + k))
  expect outlined(world, false) == stairs
  aim_at(edit world, :family, at(30, 13))
  expect outlined(world, true) == waiting + [at(30, 13)]
  expect outlined(world, false).size > stairs.size

  // A finger gets no outline.
  world.pointer = :picking(at(30, 13))
  world.step(0)
  expect outlined(world, true) == waiting and outlined(world, false) == stairs
}

test "nothing new is outlined where a tap would be refused, or before there's a town" {
  var world = world_with_orders()
  before = (outlined(world, true), outlined(world, false))
  for spot in [at(20, 15), at(10, 8), at(14, 12), at(12, 3), at(23, 10), at(8, 25), at(-9, 40)] {
    aim_at(edit world, if spot == at(23, 10) { :tower } else { :family }, spot)
    expect (outlined(world, true), outlined(world, false)) == before
  }

  world.start_on(Slope.level(), 7)
  aim_at(edit world, :family, at(20, 1))
  expect world.outline() is none
}

test "as the town changes under a pointer, a tap always promises just what was last shown" (
  seed: u16,
) {
  set_time_limit(120s)
  var rng = random.new(seed)
  slope = any_hill(edit rng)
  var world = World(slope, seed), spot = at(0, 0)
  for _ in 0..40 {
    if not world.growth.is_founded() { expect world.tap(:square(at(20, 0))) == :accepted }
    if rng.chance(0.4) {
      x = rng.between(4, 30)
      spot = at(x, slope.height(x) + rng.below(5))
    }

    if rng.chance(0.3) { world.choose(Choice.all[rng.below(3)]) }
    if rng.chance(0.3) { world.set_pace(Pace.all[rng.below(4)]) }
    world.pointer = :steering(spot)
    world.step(F32(rng.between(1, 50)) / 100)
    if not world.growth.is_founded() { continue }

    var after: World = copy world
    is_accepted = after.tap(:square(spot)) == :accepted
    added = after.growth.queue[world.growth.queue.size..]
    expect is_accepted == (world.outline() is not none) and added == (world.outline() else [])
    if rng.chance(0.2) { world = after }
  }
}

test "pointing everywhere with each choice leaves the town to end as it would have" {
  set_time_limit(120s)
  var world = World(Hill.headland.slope(), 7), rng = random.new(1), shown = Set<Choice>()
  expect world.tap(:square(at(24, 0))) == :accepted
  while not world.growth.is_finished {
    x = rng.between(4, 47)
    y = world.growth.town.layout.slope.height(x) + rng.below(8)
    aim_at(edit world, Choice.all[rng.below(3)], at(x, y))
    if world.outline() is not none { shown.add(world.choice) }
    world.step(1)
  }

  town = copy world.growth.town
  expect town == finished_world(Hill.headland.slope()).growth.town and shown.size == 3
  expect (town.families, rooms_of(world).size, town.quarry) == (26, 168, 8)
  expect ask_for(edit world, :piazza, at(5, 20)) == :refused(:no_stone)
}

// ## On the page

test "a mouse sees what each choice would build and take, until it leaves" with test_tabs {
  set_time_limit(300s)
  tab = open_with_orders()
  tab.press("p")
  look(tab)
  expect not color_at(tab, 15.5, 9.5).is_mint()
  point_at(tab, 15.5, 4.5)
  tab.press("3")
  look(tab)
  expect tab.is_visible("A bell tower here would take 24 blocks.")
  expect color_at(tab, 15.5, 9.5).is_mint()

  tab.press("1")
  point_at(tab, 30.5, 13.5)
  words = copy tab.texts(css(".caption"))[0]
  blocks = words.strip_prefix("A home here would take ")?.strip_suffix(" blocks.")?.to_int()
  tab.hover("Pause")
  look(tab)
  expect not tab.is_visible(words) and not color_at(tab, 15.5, 9.5).is_mint()

  tap(tab, 30.5, 13.5)
  pause_at_stone(tab, "{54 + (blocks else panic("there was no total"))}")
  expect ledger(tab)[..2] == ["2", "2"]
}

test "a finger that pointed at a house leaves no outline on the bare hill, but a mouse has one"
    with test_tabs {
  set_time_limit(300s)
  tab = open_world()
  hold_camera(tab)
  look(tab)
  (bare_44, bare_30) = (color_at(tab, 44.5, 21.5).b, color_at(tab, 30.5, 13.5).b)
  touch(tab, 44.5, 28)
  wait_for_families(tab, 1)
  tab.tap("Pause")
  touch(tab, 44.5, 21.5)
  expect tab.is_visible("Home of the Rossi family, with 1 room.")

  tab.tap("Rewind")
  wait(3s)
  look(tab)
  expect ledger(tab)[3] == "1,260" and color_at(tab, 44.5, 21.5).b < bare_44 + 10
  point_at(tab, 30.5, 25)
  look(tab)
  expect color_at(tab, 30.5, 13.5).b > bare_30 + 25
}
