// Pointing at houses, works and claims.
import random
import test_tabs { BrowserTab, css, wait }
import ../claims
import ../draw/marks
import ../places { middle_of }
import ../rules/grid { at }
import ../rules/town { Objection }
import ../world { Choice, World }
import ./helpers/pixels { color_at, look, shows_route, shows_route_in_red }
import ./helpers/slopes { any_hill }
import ./helpers/tabs {
  bare_hill_words, bare_ledger, build_one_room, hold_camera, ledger, open_world, point_at, refusals,
  tap, touch, wait_for_families,
}
import ./helpers/worlds {
  ask_for, bright_marks, build_rooms, build_until, refusal_at, tapped, words_at, world_with_orders,
}

test "works and their claims are named when they're pointed at" {
  var world = world_with_orders()
  expect ask_for(edit world, :tower, at(29, 13)) == :accepted
  if each("waiting", "built") == "built" { build_until(edit world, at(29, 17)) }
  expect words_at(world, at(19, 9)) == "A piazza, with a fountain."
  expect words_at(world, at(14, 6)) == "A bell tower, with 5 storeys."
  expect words_at(world, at(20, 15)) == "This sky belongs to the piazza."
  expect words_at(world, at(10, 8)) == "This sky belongs to the bell tower."
  expect words_at(world, at(26, 11)) == "This is the bell tower's way to the harbor."
  expect refusal_at(edit world, :family, at(26, 11))
    == "That would block the bell tower's way to the harbor."
}

test "where an older tower's sky crosses a piazza's, the one that would refuse the tap is named" {
  var world = tapped([at(24, 9)])
  expect ask_for(edit world, :tower, at(29, 13)) == :accepted
  expect ask_for(edit world, :piazza, at(20, 9)) == :accepted
  expect words_at(world, at(20, 17)) == "This sky belongs to the bell tower."
  world.choose(:piazza)
  expect words_at(world, at(20, 17)) == "This sky belongs to the piazza."
}

test "a street that bridges a well is pointed at and tapped as any other street is" {
  var world = tapped([at(14, 5), at(30, 13)])
  promised = copy world.growth.promised
  bridges = world.plots().filter(plot => promised.window_claiming(plot, :terrace) is not none)
  expect not bridges.is_empty()
  for objection in [Objection.spoken_for, :taken] {
    for bridge in bridges {
      expect world.tap(:square(bridge)) == :refused(objection)
      expect claims.on(world.growth, bridge) is none | some(:path(_))
    }

    build_rooms(edit world, 2)
  }
}

test "any claim that would refuse a tap is named and drawn beforehand, to a viewer who looks" (
  seed: u16,
) {
  set_time_limit(120s)
  var rng = random.new(seed)
  slope = any_hill(edit rng)
  var world = World(slope, seed)
  for _ in 0..30 {
    world.step(F32(rng.between(1, 100)) / 100)
    x = rng.between(4, 20)
    var spot = at(x, slope.height(x) + rng.below([3, 3, 30][rng.below(3)]))
    if seed % 2 == 1 { world.choose(Choice.all[rng.below(3)]) }
    var pointing: World = copy world, asking: World = copy world
    :refused(objection) = world.tap(:square(spot)) else continue
    held = claims.behind(objection) else continue
    pointing.pointer = :picking(spot)
    asking.shows_claims = true

    // A work's own squares point at both of its claims. A claim against a raise isn't on the square
    // that's pointed at, so it's drawn, but the tower is named.
    pointed = pointing.pointed_claim() else panic("nothing is named")
    is_raise = pointing.pointed_request() is some(:raise(_))
    if is_raise {
      expect pointed == :work(spot)
    } else {
      expect pointed == held
        or (pointed is :work(_) and pointed.includes(held, world.growth.promised))
    }

    while is_raise and world.growth.promised.layout.pieces.has(spot) { spot = spot.above() }

    // The refusal has turned the claim red, so those are its marks.
    red = marks.of(world).filter(mark => mark.color.g < 0.1).map(mark => (mark.shape, mark.at))
    if held is :sky(holder) {
      if world.growth.promised.layout.pieces.get(holder) is not some(:room(_)) {
        expect red.has((:sky, middle_of(spot)))
      } else if spot.y > holder.y + 2 {
        expect red.has((:well, middle_of(spot)))
      }
    }

    for seen in [pointing, asking].map(viewer => bright_marks(viewer)) {
      expect not red.is_empty() and red.all(mark => seen.has(mark))
    }
  }
}

// ## On the page, with a mouse

test "the words say what's built, and whose claim is under the pointer" with test_tabs {
  set_time_limit(300s)
  tab = open_world()
  expect tab.is_visible(bare_hill_words)
  expect ledger(tab) == bare_ledger

  build_one_room(tab)
  wait(5s)
  expect ledger(tab) == ["1", "1", "6", "1,254"]
  point_at(tab, 9.5, 1.5)
  expect tab.is_visible("Home of the Rossi family, with 1 room.")
  point_at(tab, 8.5, 3.5)
  expect tab.is_visible("This sky belongs to the Rossi family's window.")
  point_at(tab, 5.5, 1.5)
  expect tab.is_visible("This is the Rossi family's way to the harbor.")
}

fn shows_first_claims(tab: BrowserTab) -> Bool {
  color_at(tab, 21.7, 11.2).is_golden() and shows_route(tab)
}

test "old claims show while their house is pointed at, or when all are asked for" with test_tabs {
  set_time_limit(300s)
  tab = open_world()
  hold_camera(tab)
  tap(tab, 22.5, 20)
  wait(5s)
  tab.click("Pause")
  wait(7s)
  look(tab)
  expect not shows_first_claims(tab)
  tap(tab, 22.5, 9.5)
  look(tab)
  expect shows_first_claims(tab) and refusals(tab) == 0
  point_at(tab, 5, 12)
  tab.click("Show all claims")
  look(tab)
  expect shows_first_claims(tab)
}

test "a new room shows its claims, and a tap on either turns it red and is refused" with test_tabs {
  set_time_limit(300s)
  tab = open_world()
  hold_camera(tab)
  tap(tab, 22.5, 20)
  wait(5800ms)
  look(tab)
  expect color_at(tab, 21.7, 11.2).is_golden() and not color_at(tab, 20.5, 11.2).is_golden()
  expect shows_route(tab)

  tap(tab, 21.5, 11.5)
  look(tab)
  expect tab.is_visible("That would take the Rossi family's daylight.")
  expect color_at(tab, 21.7, 11.2).is_red()

  tap(tab, 5.5, 1.5)
  look(tab)
  expect tab.is_visible("That would block the Rossi family's way to the harbor.")
  expect shows_route_in_red(tab)
}

test "a waiting family's claims can be pointed at, and are among all that are shown"
    with test_tabs {
  set_time_limit(300s)
  tab = open_world()
  hold_camera(tab)
  tap(tab, 30.5, 13.5)
  tab.click("Pause")
  point_at(tab, 29.5, 15.5)
  expect tab.is_visible("This sky belongs to the Rossi family's window.")
  point_at(tab, 5.5, 1.5)
  expect tab.is_visible("This is the Rossi family's way to the harbor.")
  tab.click("Show all claims")
  look(tab)
  expect color_at(tab, 29.7, 15.2).is_golden()
  expect shows_route(tab)
}

test "the whole of a well is its family's sky, whether their room is waiting or built"
    with test_tabs {
  set_time_limit(300s)
  tab = open_world()
  hold_camera(tab)
  tab.click("Settle")
  if each("waiting", "built") == "built" { wait_for_families(tab, 1) }
  tab.click("Pause")
  before = ledger(tab)

  // The room is at (24, 9), and its window faces the sea.
  for y in [12.5, 20.5] {
    point_at(tab, 23.5, y)
    expect tab.is_visible("This sky belongs to the Rossi family's window.")
    tap(tab, 23.5, y)
    expect tab.is_visible("That would take the Rossi family's daylight.")
    wait(10s)
    expect ledger(tab) == before and refusals(tab) == 0
  }
}

// How much redder the sky is in the well than just beside it.
fn well_tint(tab: BrowserTab) -> Int {
  look(tab)
  color_at(tab, 23.5, 22.5).r - color_at(tab, 22.5, 22.5).r
}

test "a well is drawn when it or its house is pointed at, when all are, and in red when it objects"
    with test_tabs {
  set_time_limit(300s)
  tab = open_world()
  hold_camera(tab)
  tab.click("Settle")
  wait_for_families(tab, 1)
  tab.click("Pause")
  point_at(tab, 30, 25)
  expect well_tint(tab).abs() < 8
  for (x, y) in [(23.5, 14.5), (24.5, 9.5)] {
    point_at(tab, x, y)
    expect well_tint(tab) > 25
  }

  point_at(tab, 30, 25)
  tab.press("c")
  expect well_tint(tab) > 25
  gold = color_at(tab, 23.5, 22.5)
  tap(tab, 23.5, 14.5)
  expect well_tint(tab) > 25 and color_at(tab, 23.5, 22.5).g < gold.g - 10
}

// ## With a finger

// One room stands at (9, 1), and the town is paused.
fn open_hamlet() -> BrowserTab {
  tab = open_world()
  build_one_room(tab)
  wait(5s)
  tab
}

test "a house that a finger has tapped is still the one pointed at when the camera glides"
    with test_tabs {
  set_time_limit(300s)
  tab = open_hamlet()
  touch(tab, 9.5, 1.5)
  expect tab.is_visible("Home of the Rossi family, with 1 room.")
  tab.tap("Show the whole town")
  wait(5s)
  expect tab.is_visible("Home of the Rossi family, with 1 room.")
}

test "however the view is moved, a finger points at what it last tapped" with test_tabs {
  set_time_limit(300s)
  (tab, canvas) = (open_hamlet(), css("canvas"))
  (x, y, words) = each(
    (9.5, 1.5, "Home of the Rossi family, with 1 room."),
    (8.5, 3.5, "This sky belongs to the Rossi family's window."),
  )

  touch(tab, x, y)
  for move in ["pinch", "drag", "follow", "resize"] {
    match move {
      "follow" => tab.tap("Show the whole town")
      "resize" => tab.resize(380, 560)
      else => {
        tab.finger_down(canvas, 300, 150)
        if move == "pinch" { tab.finger_down(canvas, 360, 150, finger: 2) }
        tab.finger_move(canvas, 240, 170)
        if move == "pinch" { tab.finger_up(finger: 2) }
        tab.finger_up()
      }
    }

    wait(2s)
    expect tab.texts(css(".caption")) == [words]
  }
}

test "a finger that has invited a family isn't left pointing at its house" with test_tabs {
  set_time_limit(300s)
  tab = open_hamlet()
  touch(tab, 9.5, 1.5)
  touch(tab, 18.5, 8.5)
  wait_for_families(tab, 2)
  expect tab.is_visible("Point at a house to see its claims. Tap to invite a family.")
}
