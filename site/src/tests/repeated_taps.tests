// Taps that repeat a raise, while the camera slides the tower from under them.
import random
import shading { Vec2, vec2 }
import test_tabs { BrowserTab, wait }
import ../places { spot_at }
import ../planning/plans { Placement }
import ../rules/grid { at }
import ../world { Choice, Pace, World }
import ./helpers/slopes { any_hill }
import ./helpers/tabs {
  chosen, ledger, open_world, pause_at_stone, raise_words, refusals, tap_pixel, too_tall_words,
}
import ./helpers/worlds { ask_for, build_until, run, tapped, world_with_raises }

test "a tower that's raised seven times from one point of the window ends with its spire in view" {
  var world = tapped([at(24, 9)])
  window = vec2(1120, 760)
  world.camera.resize(window)
  expect ask_for(edit world, :tower, at(26, 11)) == :accepted
  world.set_pace(:pause)
  world.step(20)
  world.choose(:tower)
  expect world.spot_meant(:point(vec2(966, 276))) == at(26, 13)
  stone = copy world.growth.promised.quarry
  for k in 0..9 {
    expect world.tap(:point(vec2(966, 276))) == if k < 7 { :accepted } else { :refused(:too_tall) }
    world.step(0.5)
  }

  expect world.growth.promised.quarry == stone - 28 and world.growth.promised.families == 1
  run(edit world, 20)
  tip = world.camera.point_over(vec2(26.5, 24))
  expect world.picture.tiles.any(tile => tile.look == :spire and tile.corner == vec2(26, 23))
  expect 0 < tip.x < window.x and 0 < tip.y < window.y
}

test "a repeated tap still finds its tower once Rewind has withdrawn the storey that it was on" {
  var world = world_with_raises(0)
  world.camera.resize(vec2(1120, 760))
  build_until(edit world, at(14, 8))
  expect world.tap(:square(at(14, 6))) == :accepted
  point = world.camera.point_over(vec2(14.5, 9.5))
  expect world.tap(:point(point)) == :accepted
  world.set_pace(:rewind)
  expect world.tap(:point(point)) == :accepted
    and world.growth.queue == [Placement { spot: at(14, 9), piece: :belfry }]
}

// Points and then taps, and expects both to be about this place, as a keyboard's would be.
fn expect_tap_goes_to(edit world: World, point: Vec2, place: Vec2) {
  world.pointer = :hovering(point)
  world.look_ahead()
  var twin: World = copy world
  (shown, queued) = (world.outline() else [], world.growth.queue.size)
  expect world.tap(:point(point)) == twin.tap(:square(spot_at(place)))
  expect world.growth.promised == twin.growth.promised and world.choice == twin.choice
  expect world.growth.queue[queued..] == shown
}

test "taps that follow a raise go to its tower, until the viewer waits, aims away or changes things" (
  seed: u16,
) {
  set_time_limit(120s)
  var rng = random.new(seed)
  slope = any_hill(edit rng)
  var world = World(slope, seed), raised = List<(Vec2, Vec2)>()
  world.camera.resize(vec2(F32(rng.between(800, 2000)), F32(rng.between(600, 1200))))
  expect world.tap(:square(at(rng.between(7, 24), 0))) == :accepted
  for x in [rng.between(8, 18), rng.between(26, 40)] {
    _ = ask_for(edit world, :tower, at(x, slope.height(x)))
  }

  world.step(F32(rng.below(3)))
  world.choose(:tower)
  for storey, piece in copy world.growth.promised.layout.pieces {
    place = vec2(F32(storey.x) + 0.02 + F32(rng.float()) * 0.96, F32(storey.y) + 0.5)
    point = world.camera.point_over(place)
    if piece == :gateway and world.tap(:point(point)) == :accepted { raised.push((point, place)) }
  }

  // With two towers, the taps go to each in turn.
  for _ in 0..rng.between(1, 10) {
    if rng.chance(0.3) { world.set_pace([Pace.pause, :hurry][rng.below(2)]) }
    if rng.chance(0.2) { world.choose(:tower) }
    for _ in 0..rng.between(1, 20) { world.step(0.1) }
    for (point, tower) in raised {
      stray = vec2(F32(rng.between(-3, 3)), F32(rng.between(-3, 3)))
      expect_tap_goes_to(edit world, point + stray, tower)
    }
  }

  var point = raised.first()?.0 else return
  world.step(0.1)
  match rng.below(6) {
    0 => for _ in 0..23 { world.step(0.1) }
    1 => point += vec2(0, -15)
    2 => world.choose(:family)
    3 => for choice in [Choice.piazza, :tower] { world.choose(choice) }
    4 => world.camera.drag(point, point + vec2(60, 0), 1)
    else => world.camera.zoom_at(vec2(0, 0), 1.4)
  }

  under = world.camera.place_under(point)
  expect_tap_goes_to(edit world, point, under)
}

// ## On the page

// A tower waits at (26, 11), and the camera has followed it and come to rest. Bell tower is chosen,
// and pixel (966, 276) is on (26, 13).
fn open_following_tower() -> BrowserTab {
  tab = open_world()
  tab.resize(1120, 760)
  tab.click("Settle")
  tab.click("Pause")
  wait(20s)
  tab.click("Bell tower")
  tap_pixel(tab, "mouse", 1014, 305)
  tab.click("Pause")
  wait(20s)
  tab.click("Bell tower")
  tab
}

test "nine taps at one point all go to the tower, while the camera follows its spire"
    with test_tabs {
  set_time_limit(300s)
  (tab, hand) = (open_following_tower(), each("mouse", "finger"))
  for k in 0..9 {
    stray = if hand == "finger" { F64(k % 3 * 3 - 3) } else { 0 }
    if hand == "mouse" and k > 0 {
      expect tab.is_visible(if k < 7 { raise_words } else { "A bell tower, with 12 storeys." })
    }

    tap_pixel(tab, hand, 966 + stray, 276 - stray)
    expect chosen(tab) == ["Bell tower"] and refusals(tab) == max(k - 6, 0)
    expect tab.is_visible(too_tall_words) == (k >= 7)

    // The pause keeps the town from bringing families of its own.
    tab.press("p")
    wait(500ms)
  }

  expect tab.is_visible("A bell tower, with 12 storeys.")
  tab.press("b")
  pause_at_stone(tab, "88")
  expect ledger(tab) == ["1", "1", "88", "1,172"]
}
