// Drawing a slope, and picking a hill.
import random { Rng }
import shading { vec2 }
import test_tabs { BrowserTab, css, wait }
import ../hills { Hill }
import ../rules/grid { at }
import ../rules/slope { Slope }
import ../world { World }
import ./helpers/pixels { color_at, look }
import ./helpers/tabs {
  drag_finger, drag_mouse, hold_camera, ledger, open_world, point_at, start_over, stroke, tap,
  wait_for_families,
}

fn heights(world: World, from: Int, to: Int) -> List<Int> {
  List.filled_by(to - from + 1, k => Int(world.growth.town.layout.slope.height(from + k)))
}

test "a quick stroke shapes every column that it crosses, apart from the shore" {
  var world = World(Slope.level(), 1)
  world.sculpt(vec2(10.5, 12), vec2(5.5, 2))
  expect heights(world, 5, 11) == [1, 1, 6, 8, 10, 12, 1]
}

test "the hill can't be redrawn under a town, but can once that's been rewound" {
  var world = World(Slope.level(), 1)
  _ = world.tap(:square(at(20, 9)))
  for _ in 0..20 { world.step(1) }
  world.sculpt(vec2(20, 9), vec2(20, 9))
  expect heights(world, 20, 20) == [1] and not world.picture.tiles.is_empty()

  world.set_pace(:rewind)
  for _ in 0..20 { world.step(1) }
  expect world.picture.tiles.is_empty()
    and world.picture.villagers.is_empty()
    and world.pace == :build
  world.sculpt(vec2(20, 9), vec2(20, 9))
  expect heights(world, 20, 20) == [9]
}

// ## Strokes on the page

test "a stroke raises the hill into the sky, above the sea" with test_tabs {
  set_time_limit(300s)
  tab = open_world()
  look(tab)
  expect color_at(tab, 22.5, 22.5).is_blue() and color_at(tab, -5, -4).is_blue()
  expect not color_at(tab, 40, 8).is_blue()

  stroke(tab, (20, 24), (25, 24))
  look(tab)
  expect not color_at(tab, 22.5, 22.5).is_blue()
}

test "the last finger of a pinch doesn't draw on the slope" with test_tabs {
  set_time_limit(300s)
  (tab, canvas) = (open_world(), css("canvas"))
  tab.finger_down(canvas, 333, 90)
  tab.finger_down(canvas, 430, 90, finger: 2)
  tab.finger_move(canvas, 410, 90, finger: 2)
  tab.finger_up(finger: 2)
  tab.finger_move(canvas, 336, 90)
  tab.finger_up()

  // The view is now zoomed right out, so a larger window shows the same part of the world.
  tab.resize(1120, 760)
  look(tab)
  expect [26.5, 27.5, 28.5].all(x => color_at(tab, x, 23.5, scale: 20).is_blue())
}

test "a drag that's moving the camera doesn't begin to draw when a rewind bares the hill"
    with test_tabs {
  set_time_limit(300s)
  tab = open_world()
  hold_camera(tab)
  tap(tab, 9.5, 1.5)
  wait(5s)
  point_at(tab, 20, 24)
  tab.pointer_down()
  point_at(tab, 21, 24)
  tab.press("r")
  wait(3s)
  point_at(tab, 26, 24)
  tab.pointer_up()
  tab.resize(1120, 760)
  look(tab)
  expect ledger(tab)[0] == "0" and color_at(tab, 22.5, 22.5, scale: 20).is_blue()
}

// Fingers come, move and go at random in the upper sky, until the last has gone.
fn fidget(tab: BrowserTab, edit rng: Rng, take fingers: List<Int>) {
  while not fingers.is_empty() {
    finger = rng.between(1, 3)
    (x, y) = (F64(rng.between(150, 500)), F64(rng.between(10, 60)))
    if not fingers.has(finger) {
      if rng.chance(0.3) {
        tab.finger_down(css("canvas"), x, y, finger: finger)
        fingers.push(finger)
      }
    } else {
      tab.finger_move(css("canvas"), x, y, finger: finger)
      if rng.chance(0.6) {
        tab.finger_up(finger: finger)
        fingers.retain(other => other != finger)
      }
    }
  }
}

// What it takes to build a home at the inland end, with stairs up and down each slope on the way.
fn stone_to_cross_the_hill(tab: BrowserTab) -> Text {
  tab.click("Settle")
  start_over(tab)
  wait(15s)
  tap(tab, 47.5, 28)
  wait_for_families(tab, 1, within: 60s)
  stone = copy ledger(tab)[2]
  start_over(tab)
  stone
}

test "only a gesture that's one finger on a bare hill, from start to end, changes the slope"
    with test_tabs {
  set_time_limit(300s)
  tab = open_world()
  var rng = random.new(each(0..2))
  untouched = stone_to_cross_the_hill(tab)
  for _ in 0..8 {
    if rng.chance(0.5) {
      tab.finger_down(css("canvas"), 300, 40)
      tab.finger_down(css("canvas"), 400, 40, finger: 2)
      fidget(tab, edit rng, [1, 2])
    } else {
      tab.click("Settle")
      tab.finger_down(css("canvas"), 300, 40)
      tab.press("r")
      fidget(tab, edit rng, [1])
    }
  }

  expect stone_to_cross_the_hill(tab) == untouched
  drag_finger(tab, (300, 40), (330, 40))
  expect stone_to_cross_the_hill(tab) != untouched
}

// ## The hills' buttons

const hill_question = "Replace the slope that you drew?"

test "a hill's button asks before it replaces a drawn slope, and otherwise doesn't" with test_tabs {
  set_time_limit(300s)
  tab = open_world()
  stroke(tab, (20, 24), (25, 24))
  tab.click("Saddle")
  expect tab.is_visible(hill_question)
  tab.click("Cancel")
  look(tab)
  expect not tab.is_visible(hill_question) and not color_at(tab, 22.5, 22.5).is_blue()

  tab.click("Saddle")
  tab.click("Replace it")
  look(tab)
  expect color_at(tab, 22.5, 22.5).is_blue() and color_at(tab, 30.5, 14.5).is_blue()
  expect not color_at(tab, 19.5, 12.5).is_blue()

  tab.click("Cliffs")
  look(tab)
  expect not tab.is_visible(hill_question) and not color_at(tab, 30.5, 14.5).is_blue()
}

// Changes the slope, by a mouse, a finger or the keys.
fn draw_somehow(tab: BrowserTab, edit rng: Rng) {
  x = F64(rng.between(300, 400))
  match rng.below(3) {
    0 => drag_mouse(tab, (x, 40), (x + 30, 40))
    1 => drag_finger(tab, (x, 40), (x + 30, 40))
    else => for _ in 0..2 { tab.press_in(css("canvas"), "shift+up") }
  }
}

test "whatever came before, a hill's button asks just when there's a drawing to lose"
    with test_tabs {
  set_time_limit(300s)
  tab = open_world()
  var rng = random.new(each(0..3)), has_drawing = false
  for _ in 0..12 {
    if not has_drawing and rng.chance(0.6) {
      draw_somehow(tab, edit rng)
      has_drawing = true
    }

    // A drawing outlasts a town that's built on it.
    match rng.below(3) {
      0 => for label in ["Settle", "Start over", "Take it down"] { tab.click(label) }
      1 => for label in ["Settle", "Rewind"] { tab.click(label) }
      else => {}
    }

    tab.click(Hill.all[rng.below(3)].label)
    expect tab.is_visible(hill_question) == has_drawing
    if not has_drawing { continue }
    answer = ["Replace it", "Replace it", "Cancel", "escape"][rng.below(4)]
    if answer == "escape" { tab.press(answer) } else { tab.click(answer) }
    has_drawing = answer != "Replace it"
  }
}
