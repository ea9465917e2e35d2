import random { Rng }
import test_tabs { BrowserTab, becomes_true, css, open_blank_tab, open_tab, wait }
import ./hills { Hill }
import ./rules/grid { Spot }
import ./rules/pieces { Piece }
import ./tests/helpers/pixels { Color, any_along, color_at, detail, look }
import ./tests/helpers/tabs {
  bare_hill_words, bare_ledger, build_one_room, chosen, drag_finger, drag_mouse, finished_words,
  hold_camera, ledger, open_world, point_at, press_times, refusals, start_over, stroke, tap,
  tap_pixel, tap_three_plots, visit_world, wait_for_families,
}
import ./tests/helpers/towns { founded, grow_to_end }

with test_tabs

test "a stroke raises the hill into the sky, above the sea" {
  set_time_limit(300s)
  tab = open_world()
  look(tab)
  expect color_at(tab, 22.5, 22.5).is_blue() and color_at(tab, -5, -4).is_blue()
  expect not color_at(tab, 40, 8).is_blue()

  stroke(tab, (20, 24), (25, 24))
  look(tab)
  expect not color_at(tab, 22.5, 22.5).is_blue()
}

const hill_question = "Replace the slope that you drew?"

test "a hill's button asks before it replaces a drawn slope, and otherwise doesn't" {
  set_time_limit(300s)
  tab = open_world()
  stroke(tab, (20, 24), (25, 24))
  tab.click("Saddle")
  expect tab.is_visible(hill_question)
  tab.click("Cancel")
  look(tab)
  expect not tab.is_visible(hill_question) and not color_at(tab, 22.5, 22.5).is_blue()

  tab.click("Saddle")
  tab.click("Replace it")
  look(tab)
  expect color_at(tab, 22.5, 22.5).is_blue() and color_at(tab, 30.5, 14.5).is_blue()
  expect not color_at(tab, 19.5, 12.5).is_blue()

  tab.click("Cliffs")
  look(tab)
  expect not tab.is_visible(hill_question) and not color_at(tab, 30.5, 14.5).is_blue()
}

// Changes the slope, by a mouse, a finger or the keys.
fn draw_somehow(tab: BrowserTab, edit rng: Rng) {
  x = F64(rng.between(300, 400))
  match rng.below(3) {
    0 => drag_mouse(tab, (x, 40), (x + 30, 40))
    1 => drag_finger(tab, (x, 40), (x + 30, 40))
    else => for _ in 0..2 { tab.press_in(css("canvas"), "shift+up") }
  }
}

test "whatever came before, a hill's button asks just when there's a drawing to lose" {
  set_time_limit(300s)
  tab = open_world()
  var rng = random.new(each(0..3)), has_drawing = false
  for _ in 0..12 {
    if not has_drawing and rng.chance(0.6) {
      draw_somehow(tab, edit rng)
      has_drawing = true
    }

    // A drawing outlasts a town that's built on it.
    match rng.below(3) {
      0 => for label in ["Settle", "Start over", "Take it down"] { tab.click(label) }
      1 => for label in ["Settle", "Rewind"] { tab.click(label) }
      else => {}
    }

    tab.click(Hill.all[rng.below(3)].label)
    expect tab.is_visible(hill_question) == has_drawing
    if not has_drawing { continue }
    answer = ["Replace it", "Replace it", "Cancel", "escape"][rng.below(4)]
    if answer == "escape" { tab.press(answer) } else { tab.click(answer) }
    has_drawing = answer != "Replace it"
  }
}

test "the last finger of a pinch doesn't draw on the slope" {
  set_time_limit(300s)
  (tab, canvas) = (open_world(), css("canvas"))
  tab.finger_down(canvas, 333, 90)
  tab.finger_down(canvas, 430, 90, finger: 2)
  tab.finger_move(canvas, 410, 90, finger: 2)
  tab.finger_up(finger: 2)
  tab.finger_move(canvas, 336, 90)
  tab.finger_up()

  // The view is now zoomed right out, so a larger window shows the same part of the world.
  tab.resize(1120, 760)
  look(tab)
  expect [26.5, 27.5, 28.5].all(x => color_at(tab, x, 23.5, scale: 20).is_blue())
}

test "a drag that's moving the camera doesn't begin to draw when a rewind bares the hill" {
  set_time_limit(300s)
  tab = open_world()
  hold_camera(tab)
  tap(tab, 9.5, 1.5)
  wait(5s)
  point_at(tab, 20, 24)
  tab.pointer_down()
  point_at(tab, 21, 24)
  tab.press("r")
  wait(3s)
  point_at(tab, 26, 24)
  tab.pointer_up()
  tab.resize(1120, 760)
  look(tab)
  expect ledger(tab)[0] == "0" and color_at(tab, 22.5, 22.5, scale: 20).is_blue()
}

// Fingers come, move and go at random in the upper sky, until the last has gone.
fn fidget(tab: BrowserTab, edit rng: Rng, take fingers: List<Int>) {
  while not fingers.is_empty() {
    finger = rng.between(1, 3)
    (x, y) = (F64(rng.between(150, 500)), F64(rng.between(10, 60)))
    if not fingers.has(finger) {
      if rng.chance(0.3) {
        tab.finger_down(css("canvas"), x, y, finger: finger)
        fingers.push(finger)
      }
    } else {
      tab.finger_move(css("canvas"), x, y, finger: finger)
      if rng.chance(0.6) {
        tab.finger_up(finger: finger)
        fingers.retain(other => other != finger)
      }
    }
  }
}

// What it takes to build a home at the inland end, with stairs up and down each slope on the way.
fn stone_to_cross_the_hill(tab: BrowserTab) -> Text {
  tab.click("Settle")
  start_over(tab)
  wait(15s)
  tap(tab, 47.5, 28)
  wait_for_families(tab, 1, within: 60s)
  stone = copy ledger(tab)[2]
  start_over(tab)
  stone
}

test "only a gesture that's one finger on a bare hill, from start to end, changes the slope" {
  set_time_limit(300s)
  tab = open_world()
  var rng = random.new(each(0..2))
  untouched = stone_to_cross_the_hill(tab)
  for _ in 0..8 {
    if rng.chance(0.5) {
      tab.finger_down(css("canvas"), 300, 40)
      tab.finger_down(css("canvas"), 400, 40, finger: 2)
      fidget(tab, edit rng, [1, 2])
    } else {
      tab.click("Settle")
      tab.finger_down(css("canvas"), 300, 40)
      tab.press("r")
      fidget(tab, edit rng, [1])
    }
  }

  expect stone_to_cross_the_hill(tab) == untouched
  drag_finger(tab, (300, 40), (330, 40))
  expect stone_to_cross_the_hill(tab) != untouched
}

// How many slabs can be seen in each of the stack's nine courses, from the bottom.
fn slabs_seen(tab: BrowserTab) -> List<Int> {
  look(tab)
  List.filled_by(9, course => {
    in_course = 14 - course
    middles = List.filled_by(in_course, k => -4.3 + (F64(k) + 0.5 - F64(in_course) / 2) * 0.33)
    middles.count(x => color_at(tab, x, 2.95 + F64(course) * 0.3).is_pale())
  })
}

test "on any ground the whole stack can be seen, and it shrinks as the town grows" {
  set_time_limit(600s)
  tab = open_world()
  ground = each("lowest", "highest", "Headland", "Cliffs", "Saddle")
  if ground is "lowest" | "highest" {
    height = if ground == "lowest" { 0.0 } else { 30.0 }
    stroke(tab, (48, height), (5, height))
  } else {
    tab.click(ground)
  }

  hold_camera(tab)
  expect slabs_seen(tab) == [14, 13, 12, 11, 10, 9, 8, 7, 6]
  tab.click("Settle")
  tab.click("Hurry")
  expect becomes_true(60s, () => ledger(tab)[3].to_int() is some(left) and left <= 600)
  tab.click("Pause")
  wait(2s)

  // A slab stands for 14 blocks, and the lowest three courses have 39.
  left = ledger(tab)[3].to_int() else panic("it was a number")
  expect slabs_seen(tab) == [14, 13, 12, left.ceil_div(14) - 39, 0, 0, 0, 0, 0]
}

test "stone flies in from the quarry, and then someone in red walks down to the quay" {
  set_time_limit(300s)
  tab = open_world()
  build_one_room(tab)
  wait(200ms)
  look(tab)
  expect any_along_arc(tab, color => color.is_pale())
  wait(7s)
  look(tab)
  expect not any_along_arc(tab, color => color.is_pale())
  expect any_along(tab, 1, 1.28, 60, color => color.is_red())
}

// The stone's path from the quarry to that room, where it's high above the harbor.
fn any_along_arc(tab: BrowserTab, matches: fn(Color) -> Bool) -> Bool {
  for k in 40..110 {
    progress = F64(k) / 150
    height = 3.8 - progress * 2.3 + (progress * 3.1416).sin() * 6
    if matches(color_at(tab, progress * 13.8 - 4.3, height)) { return true }
  }

  false
}

test "the harbor has a lighthouse, a rowboat, a sailboat and gulls" {
  set_time_limit(300s)
  tab = open_world()
  look(tab)
  expect color_at(tab, 0.1, 2.85).is_red() and color_at(tab, -1.9, 0.28).is_red()
  expect not color_at(tab, -4.4, 1.3).is_blue() and color_at(tab, -4.4, 1.3).is_pale()

  // One gull is over clear sky about here.
  expect [10.6, 10.7, 10.8].any(y => any_along(tab, 0, y, 15, color => color.r > 185))
}

test "lamps are lit when night falls" {
  set_time_limit(300s)
  tab = open_world()
  hold_camera(tab)
  tap(tab, 22.5, 20)
  wait(7s)
  tab.click("Pause")
  look(tab)
  expect not color_at(tab, 22.23, 9.8).is_lamplit() and not color_at(tab, 0.2, 3.6).is_lamplit()

  wait(118s)
  look(tab)
  expect color_at(tab, -5, 15).b < 150 and color_at(tab, 22.85, 9.1).r < 170
  expect color_at(tab, 22.23, 9.8).is_lamplit() and color_at(tab, 0.2, 3.6).is_lamplit()
}

test "the town outlives its GPU" {
  set_time_limit(300s)
  tab = open_world()
  hold_camera(tab)
  tap(tab, 22.5, 20)
  wait(5s)
  tab.lose_gpu(missing_for: 1s)
  wait(4s)
  look(tab)
  expect color_at(tab, 22.5, 9.15).is_yellow()
}

test "a click on the blank page, before there's a hill to see, founds no town" {
  set_time_limit(300s)
  tab = open_world()
  tab.lose_gpu(missing_for: 4s)
  tab.reload()
  tap(tab, 22.5, 20)
  wait(10s)
  expect tab.is_visible(bare_hill_words)
}

test "no tap, stroke or scroll counts while there's no picture to aim it at" {
  set_time_limit(300s)
  tab = open_world()
  tab.lose_gpu(missing_for: 4s)
  if each("starting", "lost") == "starting" { tab.reload() }
  wait(1s)
  stroke(tab, (10, 24), (20, 24))
  tab.scroll_by(css("canvas"), 0, -300)
  tap(tab, 22.5, 20)
  wait(8s)

  // The hill is still bare and as it was, and the camera hasn't moved.
  expect ledger(tab) == bare_ledger
  tap_three_plots(tab, 0s)
  wait_for_families(tab, 3)
  expect ledger(tab) == ["3", "3", "73", "1,187"]
}

// Names the feature that gives a piece away, and says whether the picture has it.
fn feature(tab: BrowserTab, spot: Spot, piece: Piece) -> (Text, Bool) {
  match piece {
    :room(room) if room.door is some(side) =>
      ("door", detail(tab, spot, 0.5 + F64(side.step) * 0.27, 0.45).brightness() < 300)
    :room(room) if room.window is some(window) =>
      ("shutter", detail(tab, spot, 0.5 + F64(window.side.step) * 0.32, 0.5).brightness() < 370)
    :room(_) => ("plaster", detail(tab, spot, 0.12, 0.12).brightness() > 330)
    :arch => ("passage", detail(tab, spot, 0.5, 0.72).brightness() < 300)
    :half_arch(side) =>
      ("haunch", detail(tab, spot, 0.5 + F64(side.step) * 0.38, 0.75).brightness() > 330)
    :stair => ("tread", detail(tab, spot, 0.5, 0.57).is_pale())
    :terrace => ("balustrade", detail(tab, spot, 0.5, 0.22).is_pale())
    else => panic("no work was ordered")
  }
}

test "a finished town is drawn with each kind of piece where the law has it" {
  set_time_limit(600s)
  var twin = founded(Hill.headland.slope(), seed: 7, column: 22)
  grow_to_end(edit twin)

  tab = open_world()
  tap(tab, 22.5, 20)
  tab.click("Hurry")
  wait(55s)
  tab.resize(1120, 760)
  look(tab)
  expect tab.is_visible(finished_words)
  expect ledger(tab)[0] == "{twin.families()}" and ledger(tab)[3] == "{twin.town.quarry}"

  var sightings = Map<Text, List<Bool>>()
  for spot, piece in twin.town.layout.pieces {
    (name, is_seen) = feature(tab, spot, piece)
    sightings.get_or_insert(name, []).push(is_seen)
  }

  // Villagers stand in front of some, most of all on the stairs.
  hidden = sightings.filter((_, seen) => seen.count(it => it) * 3 < seen.size * 2)
  expect sightings.size == 7 and hidden.keys() == []
}

// What's pointed at, here and there around the middle of a window that's 740 pixels high.
fn words_around_middle(tab: BrowserTab, width: F64) -> List<Text> {
  wait(1s)
  var words = List<Text>()
  for k in 0..60 {
    tab.point_at(css("canvas"), width / 2 + F64(k) * 5 + 100, 370 + F64(k % 6) * 50 - 250)
    words += tab.texts(css(".caption"))
  }

  words
}

test "narrowing the window keeps a close view, until the whole town is asked for" {
  set_time_limit(300s)
  tab = open_world()
  tab.resize(1100, 740)
  tab.press("tab")
  tab.press("enter")
  wait_for_families(tab, 1)
  tab.press("p")
  wait(20s)
  following = words_around_middle(tab, 1100)

  tab.resize(1120, 740)
  wait(20s)
  press_times(tab, "+", 3)
  close = words_around_middle(tab, 1120)
  expect close.has("Home of the Rossi family, with 1 room.") and close != following
  tab.resize(1100, 740)
  expect words_around_middle(tab, 1100) == close

  tab.click("Show the whole town")
  wait(20s)
  expect words_around_middle(tab, 1100) == following
}

test "a browser with no GPU is told so" {
  tab = open_tab("/")
  expect tab.is_visible("This page needs a browser with WebGPU.")
}

test "on a phone the whole toolbar is in view, and a finger can order a tower" {
  set_time_limit(300s)
  tab = open_blank_tab()
  tab.add_touch_screen()
  visit_world(tab, 360, 640)
  hold_camera(tab)
  tab.tap("Settle")
  tab.tap("Bell tower")

  // At this size a square is 360 / 56 pixels, and this is the middle of (14, 4).
  tab.finger_down(css("canvas"), 138, 468)
  tab.finger_up()
  expect chosen(tab) == ["Family"] and not tab.has_text(css(".caption"), "tower")
  expect becomes_true(30s, () => ledger(tab)[2] == "42")
  tab.finger_down(css("canvas"), 138, 468)
  tab.finger_up()
  expect tab.is_visible("A bell tower, with 5 storeys.") and refusals(tab) == 0

  labels = [
    "Family",
    "Piazza",
    "Bell tower",
    "Rewind",
    "Pause",
    "Build",
    "Hurry",
    "Show all claims",
    "Show the whole town",
    "Start over",
  ]
  for width in [360, 545, 600] {
    tab.resize(width, 640)
    for label in labels {
      box = tab.bounding_box(label)
      expect box.x >= 0 and box.x + box.width <= F64(width) and box.y + box.height <= 640
    }
  }
}

// The square under a pixel is the town's if pointing there names a home.
fn homes_behind_panel(tab: BrowserTab) -> Int {
  panel = tab.bounding_box(css("header"))
  var found = 0
  for k in 0..16 * 8 {
    tab.point_at(
      css("canvas"),
      panel.x + panel.width * (1 - F64(k % 16) / 32),
      panel.y + panel.height * (1 - F64(k / 16) / 16),
    )
    if tab.has_text(css(".caption"), "Home of") { found += 1 }
  }

  found
}

test "the title panel hides no house on a sheer cliff at the shore, unless the view is moved" {
  set_time_limit(600s)
  tab = open_world()
  tab.resize(1024, 768)
  wait(1s)
  drag_mouse(tab, (200, 100), (1000, 100))
  tap_pixel(tab, "mouse", 290, 100)
  tab.hover("Hurry")
  tab.click("Hurry")
  expect becomes_true(90s, () => tab.is_visible(finished_words))
  wait(10s)
  expect homes_behind_panel(tab) == 0 and ledger(tab)[0] != "0"

  drag_mouse(tab, (500, 600), (350, 550))
  wait(5s)
  expect homes_behind_panel(tab) > 0
}
