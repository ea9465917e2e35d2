// What a tap asks for, and how it's answered, whatever is chosen.
import test_tabs { BrowserTab, css, wait }
import ../hills { Hill }
import ../rules/grid { at }
import ../rules/slope { Slope }
import ../world { Choice, World }
import ./helpers/tabs {
  bare_ledger, cursor_start, hold_camera, is_on, ledger, open_with_tower, open_world,
  pause_at_stone, refusals, steer, tap, touch,
}
import ./helpers/worlds { ask_for, build_until, run, world_with_orders }

test "the choice is Family on a bare hill, however it came to be bare" {
  var world = World(Hill.headland.slope(), 7)
  world.choose(:piazza)
  expect world.choice == :family and world.tap(:square(at(24, 0))) == :accepted
  run(edit world, each(0, 30))
  world.choose(:tower)
  if each("rewind", "start over") == "rewind" {
    world.set_pace(:rewind)
    run(edit world, 30)
  } else {
    world.start_on(Slope.level(), 7)
  }

  expect world.choice == :family and not world.growth.is_founded()
}

test "a tap on a room or a storey that stands only points, unless it's for a raise" {
  var world = world_with_orders()
  build_until(edit world, at(14, 8))
  choice = Choice.all[each(0..3)]
  expect ask_for(edit world, choice, at(24, 9)) == :pointed
  expect ask_for(edit world, choice, at(14, each(4, 6, 8)))
    == if choice == :tower { :accepted } else { :pointed }

  // A stair isn't a building, and a tap on a piazza is a tap in its sky.
  stair = world.growth.town.layout.pieces.keys()[0]
  expect ask_for(edit world, choice, stair) == :refused(:taken)
  expect ask_for(edit world, choice, at(20, 9)) == :refused(:covers(at(20, 9)))
}

// ## On the page

fn open_paused() -> BrowserTab {
  tab = open_world()
  hold_camera(tab)
  tab.click("Settle")
  tab.click("Pause")
  tab
}

test "a refused tap says why, and leaves the town paused" with test_tabs {
  set_time_limit(300s)
  tab = open_paused()
  for (x, y, words) in [
    (2.5, 10.5, "That's outside the town."),
    (40.5, 15.5, "There's stone there already."),
    (30.5, 30.5, "Nobody can find a good site there."),
  ] {
    tap(tab, x, y)
    expect tab.is_visible(words) and refusals(tab) == 1
    wait(10s)
    expect is_on(tab, "Pause") and ledger(tab) == bare_ledger
  }
}

test "the caption says what a tap or Enter would ask for" with test_tabs {
  set_time_limit(300s)
  tab = open_paused()
  tab.click("Piazza")
  expect tab.is_visible("Tap where the piazza should go.")
  tab.click("Bell tower")
  expect tab.is_visible("Tap where the bell tower should go.")

  tab.focus(css("canvas"))
  steer(tab, cursor_start, at(24, 29))
  expect tab.is_visible("Arrows point, + and − zoom, and Enter orders a bell tower.")
  tab.press("1")
  expect tab.is_visible("Arrows point, + and − zoom, and Enter invites a family.")
}

test "a tap on a built storey only points, unless it's for a raise, and a waiting one is spoken for"
    with test_tabs {
  set_time_limit(300s)
  (tab, hand) = (open_with_tower(), each("mouse", "finger", "keyboard"))
  tab.press("b")
  pause_at_stone(tab, "30")
  var cursor = cursor_start
  for (storey, is_built) in [(at(14, 5), true), (at(14, 6), false)] {
    match hand {
      "mouse" => tap(tab, 14.5, F64(storey.y) + 0.5)
      "finger" => touch(tab, 14.5, F64(storey.y) + 0.5)
      else => {
        tab.focus(css("canvas"))
        steer(tab, cursor, storey)
        tab.press("enter")
        cursor = storey
      }
    }

    words = if is_built { "A bell tower, with 5 storeys." } else { "That plot is spoken for." }
    expect tab.is_visible(words) and (refusals(tab) == 0) == is_built and is_on(tab, "Pause")
  }

  // In so small a window, the refusal covers the tower until it fades.
  wait(10s)
  tab.click("Bell tower")
  tap(tab, 14.5, 5.5)
  tab.press("1")
  expect tab.is_visible("A bell tower, with 6 storeys.") and refusals(tab) == 0
}
