import random { Rng }
import test_tabs { BrowserTab, becomes_true, css, open_blank_tab, open_tab, wait }
import ./hills { Hill }
import ./rules/grid { Spot }
import ./rules/pieces { Piece }
import ./tests/helpers/towns { founded, grow_to_end }

with test_tabs

// At this size a square is 10 pixels, and the harbor's end of the waterline is at (70, 330).
fn open_world() -> BrowserTab {
  tab = open_blank_tab()
  tab.add_gpu()
  tab.resize(560, 380)
  tab.set_frame_rate(5)
  tab.set_gpu_drawing(false)
  tab.visit("/?seed=7")
  wait(1s)
  tab
}

// Zooming all the way out takes hold of the camera, so that it doesn't follow the town.
fn hold_camera(tab: BrowserTab) { tab.scroll_by(css("canvas"), 0, 100) }

fn point_at(tab: BrowserTab, x: F64, y: F64) {
  tab.point_at(css("canvas"), 70 + x * 10, 330 - y * 10)
}

// Drawing in software is slow, so it's only done just before a test looks.
fn look(tab: BrowserTab) {
  tab.set_gpu_drawing(true)
  wait(400ms)
  tab.set_gpu_drawing(false)
}

data Color { r: Int, g: Int, b: Int }

fn Color.is_blue(self) -> Bool { @b > @r + 40 }
fn Color.is_yellow(self) -> Bool { @r > 220 and @g > 170 and @b < 110 }
fn Color.is_golden(self) -> Bool { @r > 160 and @r > @g > @b + 30 }
fn Color.is_cyan(self) -> Bool { @g > 215 and @g > @r + 50 }
fn Color.is_mint(self) -> Bool { @g > 220 and @g > @r + 10 and @g > @b + 10 }
fn Color.is_red(self) -> Bool { @r > 150 and @r > @g + 60 and @r > @b + 60 }
fn Color.is_pale(self) -> Bool { @r > 190 and @g > 175 and @b > 150 }
fn Color.is_lamplit(self) -> Bool { @r > 230 and @g > 170 }
fn Color.brightness(self) -> Int { @r + @g + @b }

fn color_at(tab: BrowserTab, x: F64, y: F64, scale: F64 = 10) -> Color {
  seen = tab.color_at(css("canvas"), (7 + x) * scale, (33 - y) * scale)
  Color { r: seen.r, g: seen.g, b: seen.b }
}

test "a stroke raises the hill into the sky, above the sea" {
  set_time_limit(300s)
  tab = open_world()
  look(tab)
  expect color_at(tab, 22.5, 22.5).is_blue() and color_at(tab, -5, -4).is_blue()
  expect not color_at(tab, 40, 8).is_blue()

  point_at(tab, 20, 24)
  tab.pointer_down()
  point_at(tab, 25, 24)
  tab.pointer_up()
  look(tab)
  expect not color_at(tab, 22.5, 22.5).is_blue()
}

fn tap(tab: BrowserTab, x: F64, y: F64) {
  point_at(tab, x, y)
  tab.pointer_down()
  tab.pointer_up()
}

const hill_question = "Replace the slope that you drew?"

test "a hill's button asks before it replaces a drawn slope, and otherwise doesn't" {
  set_time_limit(300s)
  tab = open_world()
  point_at(tab, 20, 24)
  tab.pointer_down()
  point_at(tab, 25, 24)
  tab.pointer_up()
  tab.click("Saddle")
  expect tab.is_visible(hill_question)
  tab.click("Cancel")
  look(tab)
  expect not tab.is_visible(hill_question) and not color_at(tab, 22.5, 22.5).is_blue()

  tab.click("Saddle")
  tab.click("Replace it")
  look(tab)
  expect color_at(tab, 22.5, 22.5).is_blue() and color_at(tab, 30.5, 14.5).is_blue()
  expect not color_at(tab, 19.5, 12.5).is_blue()

  tab.click("Cliffs")
  look(tab)
  expect not tab.is_visible(hill_question) and not color_at(tab, 30.5, 14.5).is_blue()
}

// Changes the slope, by a mouse, a finger or the keys.
fn draw_somehow(tab: BrowserTab, edit rng: Rng) {
  (canvas, x) = (css("canvas"), F64(rng.between(300, 400)))
  match rng.below(3) {
    0 => {
      tab.point_at(canvas, x, 40)
      tab.pointer_down()
      tab.point_at(canvas, x + 30, 40)
      tab.pointer_up()
    }
    1 => {
      tab.finger_down(canvas, x, 40)
      tab.finger_move(canvas, x + 30, 40)
      tab.finger_up()
    }
    else => for _ in 0..2 { tab.press_in(canvas, "shift+up") }
  }
}

test "whatever came before, a hill's button asks just when there's a drawing to lose" {
  set_time_limit(300s)
  tab = open_world()
  var rng = random.new(each(0..3)), has_drawing = false
  for _ in 0..12 {
    if not has_drawing and rng.chance(0.6) {
      draw_somehow(tab, edit rng)
      has_drawing = true
    }

    // A drawing outlasts a town that's built on it.
    match rng.below(3) {
      0 => for label in ["Settle", "Start over", "Take it down"] { tab.click(label) }
      1 => for label in ["Settle", "Rewind"] { tab.click(label) }
      else => {}
    }

    tab.click(Hill.all[rng.below(3)].label)
    expect tab.is_visible(hill_question) == has_drawing
    if not has_drawing { continue }
    answer = ["Replace it", "Replace it", "Cancel", "escape"][rng.below(4)]
    if answer == "escape" { tab.press(answer) } else { tab.click(answer) }
    has_drawing = answer != "Replace it"
  }
}

test "the last finger of a pinch doesn't draw on the slope" {
  set_time_limit(300s)
  (tab, canvas) = (open_world(), css("canvas"))
  tab.finger_down(canvas, 333, 90)
  tab.finger_down(canvas, 430, 90, finger: 2)
  tab.finger_move(canvas, 410, 90, finger: 2)
  tab.finger_up(finger: 2)
  tab.finger_move(canvas, 336, 90)
  tab.finger_up()

  // The view is now zoomed right out, so a larger window shows the same part of the world.
  tab.resize(1120, 760)
  look(tab)
  expect [26.5, 27.5, 28.5].all(x => color_at(tab, x, 23.5, scale: 20).is_blue())
}

test "a drag that's moving the camera doesn't begin to draw when a rewind bares the hill" {
  set_time_limit(300s)
  tab = open_world()
  hold_camera(tab)
  tap(tab, 9.5, 1.5)
  wait(5s)
  point_at(tab, 20, 24)
  tab.pointer_down()
  point_at(tab, 21, 24)
  tab.press("r")
  wait(3s)
  point_at(tab, 26, 24)
  tab.pointer_up()
  tab.resize(1120, 760)
  look(tab)
  expect ledger(tab)[0] == "0" and color_at(tab, 22.5, 22.5, scale: 20).is_blue()
}

// Fingers come, move and go at random in the upper sky, until the last has gone.
fn fidget(tab: BrowserTab, edit rng: Rng, take fingers: List<Int>) {
  while not fingers.is_empty() {
    finger = rng.between(1, 3)
    (x, y) = (F64(rng.between(150, 500)), F64(rng.between(10, 60)))
    if not fingers.has(finger) {
      if rng.chance(0.3) {
        tab.finger_down(css("canvas"), x, y, finger: finger)
        fingers.push(finger)
      }
    } else {
      tab.finger_move(css("canvas"), x, y, finger: finger)
      if rng.chance(0.6) {
        tab.finger_up(finger: finger)
        fingers.retain(other => other != finger)
      }
    }
  }
}

// What it takes to build a home at the inland end, with stairs up and down each slope on the way.
fn stone_to_cross_the_hill(tab: BrowserTab) -> Text {
  tab.click("Settle")
  tab.click("Start over")
  tab.click("Take it down")
  wait(15s)
  tap(tab, 47.5, 28)
  expect becomes_true(60s, () => ledger(tab)[0] == "1")
  stone = copy ledger(tab)[2]
  tab.click("Start over")
  tab.click("Take it down")
  stone
}

test "only a gesture that's one finger on a bare hill, from start to end, changes the slope" {
  set_time_limit(300s)
  tab = open_world()
  var rng = random.new(each(0..2))
  untouched = stone_to_cross_the_hill(tab)
  for _ in 0..8 {
    if rng.chance(0.5) {
      tab.finger_down(css("canvas"), 300, 40)
      tab.finger_down(css("canvas"), 400, 40, finger: 2)
      fidget(tab, edit rng, [1, 2])
    } else {
      tab.click("Settle")
      tab.finger_down(css("canvas"), 300, 40)
      tab.press("r")
      fidget(tab, edit rng, [1])
    }
  }

  expect stone_to_cross_the_hill(tab) == untouched
  tab.finger_down(css("canvas"), 300, 40)
  tab.finger_move(css("canvas"), 330, 40)
  tab.finger_up()
  expect stone_to_cross_the_hill(tab) != untouched
}

test "the first family's room stands on the ground under the tap" {
  set_time_limit(300s)
  tab = open_world()
  hold_camera(tab)
  tap(tab, 22.5, 20)
  wait(7s)
  look(tab)
  expect color_at(tab, 22.5, 9.15).is_yellow() and not color_at(tab, 22.5, 8.5).is_yellow()
}

// Looks at each pixel of a short run to the right of a place.
fn any_along(tab: BrowserTab, x: F64, y: F64, pixels: Int, matches: fn(Color) -> Bool) -> Bool {
  for k in 0..pixels {
    if matches(color_at(tab, x + F64(k) / 10, y)) { return true }
  }

  false
}

test "the plot is marked out before its room is built" {
  set_time_limit(300s)
  tab = open_world()
  hold_camera(tab)
  look(tab)
  woods = color_at(tab, 22.5, 9.5)
  tap(tab, 22.5, 20)
  look(tab)
  expect color_at(tab, 22.5, 9.5).b > woods.b + 25
}

test "old claims show while their house is pointed at, or when all are asked for" {
  set_time_limit(300s)
  tab = open_world()
  hold_camera(tab)
  tap(tab, 22.5, 20)
  wait(5s)
  tab.click("Pause")
  wait(7s)
  look(tab)
  expect not shows_first_claims(tab)
  tap(tab, 22.5, 9.5)
  look(tab)
  expect shows_first_claims(tab) and tab.count(css(".toast")) == 0
  point_at(tab, 5, 12)
  tab.click("Show all claims")
  look(tab)
  expect shows_first_claims(tab)
}

fn shows_first_claims(tab: BrowserTab) -> Bool {
  color_at(tab, 21.7, 11.2).is_golden() and any_along(tab, 5, 1.24, 5, color => color.is_cyan())
}

test "a new room shows its claims, and a tap on either turns it red and is refused" {
  set_time_limit(300s)
  tab = open_world()
  hold_camera(tab)
  tap(tab, 22.5, 20)
  wait(5800ms)
  look(tab)
  expect color_at(tab, 21.7, 11.2).is_golden() and not color_at(tab, 20.5, 11.2).is_golden()
  expect any_along(tab, 5, 1.24, 5, color => color.is_cyan())

  tap(tab, 21.5, 11.5)
  look(tab)
  expect tab.is_visible("That would take the Rossi family's daylight.")
  expect color_at(tab, 21.7, 11.2).is_red()

  tap(tab, 5.5, 1.5)
  look(tab)
  expect tab.is_visible("That would block the Rossi family's way to the harbor.")
  expect any_along(tab, 5, 1.24, 5, color => color.is_red())
}

fn ledger(tab: BrowserTab) -> List<Text> { tab.texts(css(".ledger dd")) }

test "the words say what's built, and whose claim is under the pointer" {
  set_time_limit(300s)
  tab = open_world()
  expect tab.is_visible("Drag to draw a slope. Then tap where the first family settles.")
  expect ledger(tab) == ["0", "0", "0", "1,260"]

  // This is on level ground, so the first piece is the room itself.
  tab.click("Cliffs")
  hold_camera(tab)
  tap(tab, 9.5, 1.5)
  wait(1400ms)
  tab.click("Pause")
  wait(5s)
  expect ledger(tab) == ["1", "1", "6", "1,254"]
  point_at(tab, 9.5, 1.5)
  expect tab.is_visible("Home of the Rossi family, with 1 room.")
  point_at(tab, 8.5, 3.5)
  expect tab.is_visible("This sky belongs to the Rossi family's window.")
  point_at(tab, 5.5, 1.5)
  expect tab.is_visible("This is the Rossi family's way to the harbor.")
}

// One room stands at (9, 1), and the town is paused.
fn open_hamlet() -> BrowserTab {
  tab = open_world()
  tab.click("Cliffs")
  hold_camera(tab)
  tap(tab, 9.5, 1.5)
  wait(1400ms)
  tab.click("Pause")
  wait(5s)
  tab
}

fn touch(tab: BrowserTab, x: F64, y: F64) {
  tab.finger_down(css("canvas"), 70 + x * 10, 330 - y * 10)
  tab.finger_up()
}

test "a house that a finger has tapped is still the one pointed at when the camera glides" {
  set_time_limit(300s)
  tab = open_hamlet()
  touch(tab, 9.5, 1.5)
  expect tab.is_visible("Home of the Rossi family, with 1 room.")
  tab.tap("Show the whole town")
  wait(5s)
  expect tab.is_visible("Home of the Rossi family, with 1 room.")
}

test "however the view is moved, a finger points at what it last tapped" {
  set_time_limit(300s)
  (tab, canvas) = (open_hamlet(), css("canvas"))
  (x, y, words) = each(
    (9.5, 1.5, "Home of the Rossi family, with 1 room."),
    (8.5, 3.5, "This sky belongs to the Rossi family's window."),
  )

  touch(tab, x, y)
  for move in ["pinch", "drag", "follow", "resize"] {
    match move {
      "follow" => tab.tap("Show the whole town")
      "resize" => tab.resize(380, 560)
      else => {
        tab.finger_down(canvas, 300, 150)
        if move == "pinch" { tab.finger_down(canvas, 360, 150, finger: 2) }
        tab.finger_move(canvas, 240, 170)
        if move == "pinch" { tab.finger_up(finger: 2) }
        tab.finger_up()
      }
    }

    wait(2s)
    expect tab.texts(css(".caption")) == [words]
  }
}

test "a finger that has invited a family isn't left pointing at its house" {
  set_time_limit(300s)
  tab = open_hamlet()
  touch(tab, 9.5, 1.5)
  touch(tab, 18.5, 8.5)
  expect becomes_true(30s, () => ledger(tab)[0] == "2")
  expect tab.is_visible("Point at a house to see its claims. Tap to invite a family.")
}

fn tap_three_plots(tab: BrowserTab, pause: Duration) {
  hold_camera(tab)
  tap(tab, 30.5, 13.5)
  wait(pause)
  tap(tab, 40.5, 19.5)
  wait(pause)
  tap(tab, 14.5, 5.5)
  expect tab.count(css(".toast")) == 0
}

test "three quick taps bring the Rossis, the Amatos and the Bassos" {
  set_time_limit(300s)
  tab = open_world()
  tap_three_plots(tab, each(1s, 0s))
  expect becomes_true(30s, () => ledger(tab)[0] == "3")
  expect ledger(tab) == ["3", "3", "73", "1,187"]
  for (x, y, name) in [(30.5, 13.5, "Rossi"), (40.5, 19.5, "Amato"), (14.5, 5.5, "Basso")] {
    point_at(tab, x, y)
    expect tab.is_visible("Home of the {name} family, with 1 room.")
  }
}

test "a family that's still waiting objects by name, and its claim turns red" {
  set_time_limit(300s)
  tab = open_world()
  hold_camera(tab)
  tap(tab, 30.5, 13.5)
  tab.click("Pause")
  look(tab)
  expect not color_at(tab, 29.7, 15.2).is_red()
  expect not any_along(tab, 5, 1.24, 5, color => color.is_red())

  tap(tab, 12.5, 3.5)
  look(tab)
  expect tab.is_visible("That would block the Rossi family's way to the harbor.")
  expect any_along(tab, 5, 1.24, 5, color => color.is_red())

  tap(tab, 29.5, 15.5)
  look(tab)
  expect tab.is_visible("That would take the Rossi family's daylight.")
  expect color_at(tab, 29.7, 15.2).is_red()

  // In so small a window, the two notices cover the plot until they fade.
  wait(6s)
  tap(tab, 30.5, 13.5)
  expect tab.is_visible("That plot is spoken for.") and ledger(tab) == ["0", "0", "0", "1,260"]
  tab.click("Build")
  expect becomes_true(30s, () => ledger(tab)[0] == "1")
  point_at(tab, 30.5, 13.5)
  expect tab.is_visible("Home of the Rossi family, with 1 room.")
}

test "a waiting family's claims can be pointed at, and are among all that are shown" {
  set_time_limit(300s)
  tab = open_world()
  hold_camera(tab)
  tap(tab, 30.5, 13.5)
  tab.click("Pause")
  point_at(tab, 29.5, 15.5)
  expect tab.is_visible("This sky belongs to the Rossi family's window.")
  point_at(tab, 5.5, 1.5)
  expect tab.is_visible("This is the Rossi family's way to the harbor.")
  tab.click("Show all claims")
  look(tab)
  expect color_at(tab, 29.7, 15.2).is_golden()
  expect any_along(tab, 5, 1.24, 5, color => color.is_cyan())
}

test "the whole of a well is its family's sky, whether their room is waiting or built" {
  set_time_limit(300s)
  tab = open_world()
  hold_camera(tab)
  tab.click("Settle")
  if each("waiting", "built") == "built" { expect becomes_true(30s, () => ledger(tab)[0] == "1") }
  tab.click("Pause")
  before = ledger(tab)

  // The room is at (24, 9), and its window faces the sea.
  for y in [12.5, 20.5] {
    point_at(tab, 23.5, y)
    expect tab.is_visible("This sky belongs to the Rossi family's window.")
    tap(tab, 23.5, y)
    expect tab.is_visible("That would take the Rossi family's daylight.")
    wait(10s)
    expect ledger(tab) == before and tab.count(css(".toast")) == 0
  }
}

test "a well is drawn when it or its house is pointed at, when all are, and in red when it objects" {
  set_time_limit(300s)
  tab = open_world()
  hold_camera(tab)
  tab.click("Settle")
  expect becomes_true(30s, () => ledger(tab)[0] == "1")
  tab.click("Pause")
  point_at(tab, 30, 25)
  expect well_tint(tab).abs() < 8
  for (x, y) in [(23.5, 14.5), (24.5, 9.5)] {
    point_at(tab, x, y)
    expect well_tint(tab) > 25
  }

  point_at(tab, 30, 25)
  tab.press("c")
  expect well_tint(tab) > 25
  gold = color_at(tab, 23.5, 22.5)
  tap(tab, 23.5, 14.5)
  expect well_tint(tab) > 25 and color_at(tab, 23.5, 22.5).g < gold.g - 10
}

// How much redder the sky is in the well than just beside it.
fn well_tint(tab: BrowserTab) -> Int {
  look(tab)
  color_at(tab, 23.5, 22.5).r - color_at(tab, 22.5, 22.5).r
}

// How blue the middle of each of the three plots is. An outlined one is paler than the woods.
fn plot_tints(tab: BrowserTab) -> List<Int> {
  look(tab)
  [color_at(tab, 30.5, 13.5).b, color_at(tab, 40.5, 19.5).b, color_at(tab, 14.5, 5.5).b]
}

test "the waiting plots are outlined until a rewind withdraws them, and then nobody comes" {
  set_time_limit(300s)
  tab = open_world()
  bare = plot_tints(tab)
  tap_three_plots(tab, 0s)
  for k, tint in plot_tints(tab) { expect tint > bare[k] + 25 }

  tab.click("Rewind")
  wait(10s)
  for k, tint in plot_tints(tab) { expect tint < bare[k] + 10 }
  expect ledger(tab) == ["0", "0", "0", "1,260"]
  expect tab.is_visible("Drag to draw a slope. Then tap where the first family settles.")
}

test "a town can be hurried, and then rewound or taken down" {
  set_time_limit(300s)
  tab = open_world()
  for is_rewound in [true, false] {
    tab.click("Settle")
    tab.press("h")
    expect tab.attribute("Hurry", "aria-pressed") == "true"
    wait(8s)
    expect (ledger(tab)[1].to_int() else 0) > 20
    if is_rewound {
      tab.click("Rewind")
      wait(10s)
    } else {
      tab.click("Start over")
      tab.click("Take it down")
    }

    expect ledger(tab) == ["0", "0", "0", "1,260"]
  }
}

// How many slabs can be seen in each of the stack's nine courses, from the bottom.
fn slabs_seen(tab: BrowserTab) -> List<Int> {
  look(tab)
  List.filled_by(9, course => {
    in_course = 14 - course
    middles = List.filled_by(in_course, k => -4.3 + (F64(k) + 0.5 - F64(in_course) / 2) * 0.33)
    middles.count(x => color_at(tab, x, 2.95 + F64(course) * 0.3).is_pale())
  })
}

test "on any ground the whole stack can be seen, and it shrinks as the town grows" {
  set_time_limit(600s)
  tab = open_world()
  ground = each("lowest", "highest", "Headland", "Cliffs", "Saddle")
  if ground is "lowest" | "highest" {
    height = if ground == "lowest" { 0.0 } else { 30.0 }
    point_at(tab, 48, height)
    tab.pointer_down()
    point_at(tab, 5, height)
    tab.pointer_up()
  } else {
    tab.click(ground)
  }

  hold_camera(tab)
  expect slabs_seen(tab) == [14, 13, 12, 11, 10, 9, 8, 7, 6]
  tab.click("Settle")
  tab.click("Hurry")
  expect becomes_true(60s, () => ledger(tab)[3].to_int() is some(left) and left <= 600)
  tab.click("Pause")
  wait(2s)

  // A slab stands for 14 blocks, and the lowest three courses have 39.
  left = ledger(tab)[3].to_int() else panic("it was a number")
  expect slabs_seen(tab) == [14, 13, 12, left.ceil_div(14) - 39, 0, 0, 0, 0, 0]
}

test "stone flies in from the quarry, and then someone in red walks down to the quay" {
  set_time_limit(300s)
  tab = open_world()
  tab.click("Cliffs")
  hold_camera(tab)
  tap(tab, 9.5, 1.5)
  wait(1400ms)
  tab.click("Pause")
  wait(200ms)
  look(tab)
  expect any_along_arc(tab, color => color.is_pale())
  wait(7s)
  look(tab)
  expect not any_along_arc(tab, color => color.is_pale())
  expect any_along(tab, 1, 1.28, 60, color => color.is_red())
}

// The stone's path from the quarry to that room, where it's high above the harbor.
fn any_along_arc(tab: BrowserTab, matches: fn(Color) -> Bool) -> Bool {
  for k in 40..110 {
    progress = F64(k) / 150
    height = 3.8 - progress * 2.3 + (progress * 3.1416).sin() * 6
    if matches(color_at(tab, progress * 13.8 - 4.3, height)) { return true }
  }

  false
}

test "the harbor has a lighthouse, a rowboat, a sailboat and gulls" {
  set_time_limit(300s)
  tab = open_world()
  look(tab)
  expect color_at(tab, 0.1, 2.85).is_red() and color_at(tab, -1.9, 0.28).is_red()
  expect not color_at(tab, -4.4, 1.3).is_blue() and color_at(tab, -4.4, 1.3).is_pale()

  // One gull is over clear sky about here.
  expect [10.6, 10.7, 10.8].any(y => any_along(tab, 0, y, 15, color => color.r > 185))
}

test "lamps are lit when night falls" {
  set_time_limit(300s)
  tab = open_world()
  hold_camera(tab)
  tap(tab, 22.5, 20)
  wait(7s)
  tab.click("Pause")
  look(tab)
  expect not color_at(tab, 22.23, 9.8).is_lamplit() and not color_at(tab, 0.2, 3.6).is_lamplit()

  wait(118s)
  look(tab)
  expect color_at(tab, -5, 15).b < 150 and color_at(tab, 22.85, 9.1).r < 170
  expect color_at(tab, 22.23, 9.8).is_lamplit() and color_at(tab, 0.2, 3.6).is_lamplit()
}

test "the town outlives its GPU" {
  set_time_limit(300s)
  tab = open_world()
  hold_camera(tab)
  tap(tab, 22.5, 20)
  wait(5s)
  tab.lose_gpu(missing_for: 1s)
  wait(4s)
  look(tab)
  expect color_at(tab, 22.5, 9.15).is_yellow()
}

test "a click on the blank page, before there's a hill to see, founds no town" {
  set_time_limit(300s)
  tab = open_world()
  tab.lose_gpu(missing_for: 4s)
  tab.reload()
  tap(tab, 22.5, 20)
  wait(10s)
  expect tab.is_visible("Drag to draw a slope. Then tap where the first family settles.")
}

test "no tap, stroke or scroll counts while there's no picture to aim it at" {
  set_time_limit(300s)
  tab = open_world()
  tab.lose_gpu(missing_for: 4s)
  if each("starting", "lost") == "starting" { tab.reload() }
  wait(1s)
  point_at(tab, 10, 24)
  tab.pointer_down()
  point_at(tab, 20, 24)
  tab.pointer_up()
  tab.scroll_by(css("canvas"), 0, -300)
  tap(tab, 22.5, 20)
  wait(8s)

  // The hill is still bare and as it was, and the camera hasn't moved.
  expect ledger(tab) == ["0", "0", "0", "1,260"]
  tap_three_plots(tab, 0s)
  expect becomes_true(30s, () => ledger(tab)[0] == "3")
  expect ledger(tab) == ["3", "3", "73", "1,187"]
}

// The color at a place within a square, in a window of twice the usual size.
fn detail(tab: BrowserTab, spot: Spot, x: F64, y: F64) -> Color {
  color_at(tab, F64(spot.x) + x, F64(spot.y) + y, scale: 20)
}

// Names the feature that gives a piece away, and says whether the picture has it.
fn feature(tab: BrowserTab, spot: Spot, piece: Piece) -> (Text, Bool) {
  match piece {
    :room(room) if room.door is some(side) =>
      ("door", detail(tab, spot, 0.5 + F64(side.step) * 0.27, 0.45).brightness() < 300)
    :room(room) if room.window is some(window) =>
      ("shutter", detail(tab, spot, 0.5 + F64(window.side.step) * 0.32, 0.5).brightness() < 370)
    :room(_) => ("plaster", detail(tab, spot, 0.12, 0.12).brightness() > 330)
    :arch => ("passage", detail(tab, spot, 0.5, 0.72).brightness() < 300)
    :half_arch(side) =>
      ("haunch", detail(tab, spot, 0.5 + F64(side.step) * 0.38, 0.75).brightness() > 330)
    :stair => ("tread", detail(tab, spot, 0.5, 0.57).is_pale())
    :terrace => ("balustrade", detail(tab, spot, 0.5, 0.22).is_pale())
    else => panic("no work was ordered")
  }
}

test "a finished town is drawn with each kind of piece where the law has it" {
  set_time_limit(600s)
  var twin = founded(Hill.headland.slope(), seed: 7, column: 22)
  grow_to_end(edit twin)

  tab = open_world()
  tap(tab, 22.5, 20)
  tab.click("Hurry")
  wait(55s)
  tab.resize(1120, 760)
  look(tab)
  expect tab.is_visible("The town is finished. Rewind it, and it will grow another way.")
  expect ledger(tab)[0] == "{twin.families()}" and ledger(tab)[3] == "{twin.town.quarry}"

  var sightings = Map<Text, List<Bool>>()
  for spot, piece in twin.town.layout.pieces {
    (name, is_seen) = feature(tab, spot, piece)
    sightings.get_or_insert(name, []).push(is_seen)
  }

  // Villagers stand in front of some, most of all on the stairs.
  hidden = sightings.filter((_, seen) => seen.count(it => it) * 3 < seen.size * 2)
  expect sightings.size == 7 and hidden.keys() == []
}

fn press_times(tab: BrowserTab, key: Str, times: Int) {
  for _ in 0..times { tab.press(key) }
}

test "with only a keyboard, a family can be settled at a chosen place, and pointed at" {
  set_time_limit(300s)
  tab = open_world()

  // The cursor begins on the ground halfway up, at (24, 9).
  tab.press("tab")
  press_times(tab, "left", 2)
  tab.press("enter")
  expect becomes_true(10s, () => ledger(tab)[0] == "1")
  tab.press("p")

  expect tab.is_visible("Home of the Rossi family, with 1 room.")
  tab.press("left")
  tab.press("enter")
  expect tab.is_visible("That would take the Rossi family's daylight.")
}

test "the keyboard's cursor is drawn and explained while the canvas has the focus, and + zooms in" {
  set_time_limit(300s)
  tab = open_world()
  hint = "Arrows move, Shift and arrows draw, and Enter settles the first family."
  tab.press("tab")
  press_times(tab, "up", 3)
  look(tab)
  expect tab.is_visible(hint) and color_at(tab, 23.9, 12.5).is_pale()

  // Twice as near, its frame is twice as far from its middle.
  press_times(tab, "+", 2)
  look(tab)
  expect color_at(tab, 23.3, 12.5).is_pale() and not color_at(tab, 23.9, 12.5).is_pale()
  tab.press("tab")
  look(tab)
  expect not tab.is_visible(hint) and not color_at(tab, 23.3, 12.5).is_pale()
}

// What's pointed at, here and there around the middle of a window that's 740 pixels high.
fn words_around_middle(tab: BrowserTab, width: F64) -> List<Text> {
  wait(1s)
  var words = List<Text>()
  for k in 0..60 {
    tab.point_at(css("canvas"), width / 2 + F64(k) * 5 + 100, 370 + F64(k % 6) * 50 - 250)
    words += tab.texts(css(".caption"))
  }

  words
}

test "narrowing the window keeps a close view, until the whole town is asked for" {
  set_time_limit(300s)
  tab = open_world()
  tab.resize(1100, 740)
  tab.press("tab")
  tab.press("enter")
  expect becomes_true(30s, () => ledger(tab)[0] == "1")
  tab.press("p")
  wait(20s)
  following = words_around_middle(tab, 1100)

  tab.resize(1120, 740)
  wait(20s)
  press_times(tab, "+", 3)
  close = words_around_middle(tab, 1120)
  expect close.has("Home of the Rossi family, with 1 room.") and close != following
  tab.resize(1100, 740)
  expect words_around_middle(tab, 1100) == close

  tab.click("Show the whole town")
  wait(20s)
  expect words_around_middle(tab, 1100) == following
}

// A viewer with a mouse, or else with a keyboard whose `cursor` is on this square.
type Hand { cursor: Spot? }

fn Hand.go_to(edit self, tab: BrowserTab, spot: Spot, held: Str = "") {
  from = @cursor else return point_at(tab, F64(spot.x) + 0.5, F64(spot.y) + 0.2)
  press_times(tab, held + (if spot.y < from.y { "down" } else { "up" }), (spot.y - from.y).abs())
  press_times(tab, held + (if spot.x < from.x { "left" } else { "right" }), (spot.x - from.x).abs())
  @cursor = spot
}

fn Hand.draw_to(edit self, tab: BrowserTab, spot: Spot) {
  if @cursor is not none { return @go_to(tab, spot, held: "shift+") }
  tab.pointer_down()
  @go_to(tab, spot)
  tab.pointer_up()
}

fn Hand.tap(self, tab: BrowserTab) {
  if @cursor is not none { return tab.press("space") }
  tab.pointer_down()
  tab.pointer_up()
}

// Draws a ledge, invites two families, points here and there, and tells all that the page said.
fn visit_by(take hand: Hand, seed: Int) -> List<Text> {
  tab = open_world()
  var rng = random.new(seed), said = List<Text>()
  hold_camera(tab)
  if hand.cursor is not none { tab.press("tab") }
  ledge = rng.between(4, 8)
  hand.go_to(tab, Spot { x: 12, y: ledge })
  hand.draw_to(tab, Spot { x: 20, y: ledge })
  homes = [Spot { x: rng.between(13, 15), y: ledge }, Spot { x: 20, y: ledge + 1 }]
  for home in homes {
    hand.go_to(tab, home)
    hand.tap(tab)
  }

  expect becomes_true(30s, () => ledger(tab)[0] == "2")
  tab.press("p")
  for k in 0..16 {
    home = homes[k / 8]
    hand.go_to(tab, Spot { x: home.x + rng.between(-1, 1), y: home.y + rng.below(2) })

    // Over a square that's nobody's, the caption is a hint, and each hand has its own.
    words = copy tab.texts(css(".caption"))[0]
    said.push(if words.starts_with("Home") or words.starts_with("This") { words } else { "" })
  }

  said += ledger(tab)
  tab.close()
  said
}

test "a keyboard draws, invites and finds out just what a mouse does" {
  set_time_limit(300s)
  seed = each(0..3)
  by_mouse = visit_by(Hand { cursor: none }, seed)
  expect by_mouse.count(words => words.contains("family")) >= 6
  expect visit_by(Hand { cursor: Spot { x: 24, y: 9 } }, seed) == by_mouse
}

test "a browser with no GPU is told so" {
  tab = open_tab("/")
  expect tab.is_visible("This page needs a browser with WebGPU.")
}

fn chosen(tab: BrowserTab) -> List<Text> { tab.texts(css(".choices [aria-pressed=true]")) }

// Settle has been pressed, a piazza and a tower have been ordered, and nothing is built yet.
fn open_with_orders() -> BrowserTab {
  tab = open_world()
  hold_camera(tab)
  tab.click("Settle")
  tab.click("Pause")
  for (label, x, y, words) in [
    ("Piazza", 20.5, 9.5, "A piazza here would take 12 blocks."),
    ("Bell tower", 14.5, 4.5, "A bell tower here would take 20 blocks."),
  ] {
    tab.click(label)
    point_at(tab, x, y)
    expect chosen(tab) == [label] and tab.is_visible(words)
    tap(tab, x, y)
    expect chosen(tab) == ["Family"] and tab.count(css(".toast")) == 0
  }

  tab
}

// A frame is short enough here for the masons to lay one piece at most.
fn pause_at_stone(tab: BrowserTab, in_town: Str) {
  tab.set_frame_rate(30)
  for _ in 0..600 {
    if ledger(tab)[2] == in_town { break }
    wait(30ms)
  }

  tab.press("p")
  expect ledger(tab)[2] == in_town
  tab.set_frame_rate(5)
}

test "a piazza and a tower are built after the Rossi family's room, and are drawn" {
  set_time_limit(300s)
  tab = open_with_orders()
  pause_at_stone(tab, "34")
  expect ledger(tab) == ["1", "1", "34", "1,226"]
  tab.press("b")
  pause_at_stone(tab, "54")
  expect ledger(tab) == ["1", "1", "54", "1,206"]

  point_at(tab, 40, 5)
  wait(6s)
  tab.resize(1120, 760)
  look(tab)
  (shaft, spire) = (Spot { x: 14, y: 6 }, detail(tab, Spot { x: 14, y: 9 }, 0.5, 0.2))
  expect detail(tab, shaft, 0.3, 0.5).is_pale() and detail(tab, shaft, 0.3, 0.25).brightness() < 300
  expect spire.g > spire.r + 60 and spire.g > spire.b
  expect detail(tab, Spot { x: 20, y: 9 }, 0.5, 0.58).is_pale()
}

test "a tap in a work's sky is refused in its words, and turns that sky red" {
  set_time_limit(300s)
  tab = open_with_orders()
  if each("waiting", "built") == "built" { pause_at_stone(tab, "54") } else { tab.press("p") }
  before = ledger(tab)
  for (key, x, y, words) in [
    ("1", 20.5, 15.5, "That would cover the piazza."),
    ("1", 10.5, 8.5, "That would hide the bell tower from the sea."),
    ("1", 14.5, 12.5, "That would hide the bell tower from the sea."),
    ("1", 12.5, 3.5, "That would block the Rossi family's way to the harbor."),
    ("3", 23.5, 10.5, "That would take the Rossi family's daylight."),
  ] {
    tab.press(key)
    choice = chosen(tab)
    tap(tab, x, y)
    expect tab.is_visible(words) and chosen(tab) == choice and ledger(tab) == before
    if x == 20.5 {
      look(tab)
      expect color_at(tab, 20.5, 20.5).r > color_at(tab, 20.5, 20.5).b
    }

    wait(10s)
  }
}

test "Rewind takes back a tower that has two storeys, and then the piazza" {
  set_time_limit(300s)
  tab = open_with_orders()
  pause_at_stone(tab, "42")
  tab.press("r")
  tab.press("p")
  expect ledger(tab)[3] == "1,226"
  point_at(tab, 20.5, 15.5)
  expect tab.is_visible("This sky belongs to the piazza.")
  point_at(tab, 10.5, 8.5)
  expect not tab.has_text(css(".caption"), "belongs")

  tab.press("r")
  pause_at_stone(tab, "22")
  point_at(tab, 20.5, 15.5)
  expect ledger(tab)[3] == "1,238" and not tab.has_text(css(".caption"), "belongs")
}

test "with only a keyboard, a piazza can be ordered" {
  set_time_limit(300s)
  tab = open_world()
  for key in ["tab", "enter", "2"] { tab.press(key) }
  press_times(tab, "left", 4)
  expect chosen(tab) == ["Piazza"] and tab.is_visible("A piazza here would take 12 blocks.")
  tab.press("enter")
  expect chosen(tab) == ["Family"] and tab.is_visible("A piazza, with a fountain.")
}

test "on a phone the whole toolbar is in view, and a finger can order a tower" {
  set_time_limit(300s)
  tab = open_blank_tab()
  tab.add_gpu()
  tab.add_touch_screen()
  tab.resize(360, 640)
  tab.set_frame_rate(5)
  tab.set_gpu_drawing(false)
  tab.visit("/?seed=7")
  wait(1s)
  hold_camera(tab)
  tab.tap("Settle")
  tab.tap("Bell tower")

  // At this size a square is 360 / 56 pixels, and this is the middle of (14, 4).
  tab.finger_down(css("canvas"), 138, 468)
  tab.finger_up()
  expect chosen(tab) == ["Family"] and not tab.has_text(css(".caption"), "tower")
  expect becomes_true(30s, () => ledger(tab)[2] == "42")
  tab.finger_down(css("canvas"), 138, 468)
  tab.finger_up()
  expect tab.is_visible("A bell tower, with 5 storeys.") and tab.count(css(".toast")) == 0

  labels = [
    "Family",
    "Piazza",
    "Bell tower",
    "Rewind",
    "Pause",
    "Build",
    "Hurry",
    "Show all claims",
    "Show the whole town",
    "Start over",
  ]
  for width in [360, 545, 600] {
    tab.resize(width, 640)
    for label in labels {
      box = tab.bounding_box(label)
      expect box.x >= 0 and box.x + box.width <= F64(width) and box.y + box.height <= 640
    }
  }
}

test "a mouse sees what each choice would build and take, until it leaves" {
  set_time_limit(300s)
  tab = open_with_orders()
  tab.press("p")
  look(tab)
  expect not color_at(tab, 15.5, 9.5).is_mint()
  point_at(tab, 15.5, 4.5)
  tab.press("3")
  look(tab)
  expect tab.is_visible("A bell tower here would take 24 blocks.")
  expect color_at(tab, 15.5, 9.5).is_mint()

  tab.press("1")
  point_at(tab, 30.5, 13.5)
  words = copy tab.texts(css(".caption"))[0]
  blocks = words.strip_prefix("A home here would take ")?.strip_suffix(" blocks.")?.to_int()
  tab.hover("Pause")
  look(tab)
  expect not tab.is_visible(words) and not color_at(tab, 15.5, 9.5).is_mint()

  tap(tab, 30.5, 13.5)
  pause_at_stone(tab, "{54 + (blocks else panic("there was no total"))}")
  expect ledger(tab)[..2] == ["2", "2"]
}

const raise_words = "Raising the bell tower would take 4 blocks."
const too_tall_words = "That tower is as tall as it can be."

// Settle has been pressed, a tower has been ordered, and the town is paused with nothing built.
fn open_with_tower() -> BrowserTab {
  tab = open_world()
  hold_camera(tab)
  tab.click("Settle")
  tab.click("Bell tower")
  tap(tab, 14.5, 4.5)
  tab.click("Pause")
  tab
}

fn raise_tower(tab: BrowserTab, times: Int) {
  tab.click("Bell tower")
  for _ in 0..times {
    point_at(tab, 14.5, 6.5)
    expect tab.is_visible(raise_words)
    tap(tab, 14.5, 6.5)
    expect chosen(tab) == ["Bell tower"] and tab.attribute("Build", "aria-pressed") == "true"
    tab.press("p")
  }
}

// The outline is green over the violet of the tower's own sky.
fn is_outlined_in_sky(tab: BrowserTab, y: F64) -> Bool {
  color = color_at(tab, 14.5, y)
  color.g > 220 and color.g > color.b
}

fn is_spire(tab: BrowserTab, spot: Spot) -> Bool {
  color = detail(tab, spot, 0.5, 0.2)
  color.g > color.r + 60 and color.g > color.b
}

test "three taps raise a waiting tower by three storeys, and its spire and its sky go up with it" {
  set_time_limit(300s)
  tab = open_with_tower()
  tab.click("Bell tower")
  point_at(tab, 14.5, 6.5)
  look(tab)
  expect is_outlined_in_sky(tab, 9.5) and not is_outlined_in_sky(tab, 10.5)
  raise_tower(tab, 3)
  for stone in ["0", "54"] {
    if stone != "0" { tab.press("b") }
    pause_at_stone(tab, stone)
    tab.click("Family")
    for (x, y) in [(10.5, 11.5), (14.5, 12.5)] {
      tap(tab, x, y)
      expect tab.is_visible("That would hide the bell tower from the sea.")
      wait(10s)
    }

    point_at(tab, 10.5, 8.5)
    expect not tab.has_text(css(".caption"), "belongs")
  }

  expect ledger(tab) == ["1", "1", "54", "1,206"]
  point_at(tab, 40, 5)
  tab.resize(1120, 760)
  look(tab)
  expect [9, 10, 11, 12].filter(y => is_spire(tab, Spot { x: 14, y })) == [12]
}

test "an eighth raise is neither outlined nor accepted" {
  set_time_limit(300s)
  tab = open_with_tower()
  raise_tower(tab, 7)
  look(tab)
  expect tab.is_visible("A bell tower, with 12 storeys.") and not is_outlined_in_sky(tab, 16.5)
  tap(tab, 14.5, 6.5)
  expect tab.is_visible(too_tall_words) and chosen(tab) == ["Bell tower"]
  expect tab.attribute("Pause", "aria-pressed") == "true"
  tab.press("b")
  pause_at_stone(tab, "70")
  expect ledger(tab) == ["1", "1", "70", "1,190"]
}

test "only Bell tower raises a built tower, a keyboard can do it, and Rewind withdraws just that" {
  set_time_limit(300s)
  tab = open_with_tower()
  tab.press("b")
  pause_at_stone(tab, "42")
  for label in ["Piazza", "Family"] {
    tab.click(label)
    tap(tab, 14.5, 6.5)
    expect tab.is_visible("A bell tower, with 5 storeys.") and tab.count(css(".toast")) == 0
  }

  var hand = Hand { cursor: Spot { x: 24, y: 9 } }
  tab.press_in(css("canvas"), "3")
  hand.go_to(tab, Spot { x: 14, y: 6 })
  expect tab.is_visible(raise_words)
  tab.press("enter")
  tab.press("1")
  expect tab.is_visible("A bell tower, with 6 storeys.")
  for key in ["r", "p"] { tab.press(key) }
  wait(2s)
  expect tab.is_visible("A bell tower, with 5 storeys.") and ledger(tab)[3] == "1,218"
}

test "a finger can raise a tower on the summit twice, to the top of the town" {
  set_time_limit(300s)
  tab = open_world()
  point_at(tab, 48, 30)
  tab.pointer_down()
  point_at(tab, 40, 30)
  tab.pointer_up()
  hold_camera(tab)
  tab.click("Settle")
  tab.click("Bell tower")
  touch(tab, 44.5, 25.5)
  tab.click("Bell tower")
  for _ in 0..2 { touch(tab, 44.5, 27.5) }
  expect chosen(tab) == ["Bell tower"] and tab.count(css(".toast")) == 0
  touch(tab, 44.5, 31.5)
  expect tab.is_visible(too_tall_words) and tab.is_visible("A bell tower, with 7 storeys.")
}

// A tap at a pixel of the window. A finger rolls a little before it lifts.
fn tap_pixel(tab: BrowserTab, hand: Str, x: F64, y: F64) {
  if hand == "finger" {
    tab.finger_down(css("canvas"), x - 2, y - 2)
    tab.finger_move(css("canvas"), x, y)
    tab.finger_up()
  } else {
    tab.point_at(css("canvas"), x, y)
    tab.pointer_down()
    tab.pointer_up()
  }
}

// A tower waits at (26, 11), and the camera has followed it and come to rest. Bell tower is chosen,
// and pixel (966, 276) is on (26, 13).
fn open_following_tower() -> BrowserTab {
  tab = open_world()
  tab.resize(1120, 760)
  tab.click("Settle")
  tab.click("Pause")
  wait(20s)
  tab.click("Bell tower")
  tap_pixel(tab, "mouse", 1014, 305)
  tab.click("Pause")
  wait(20s)
  tab.click("Bell tower")
  tab
}

test "nine taps at one point all go to the tower, while the camera follows its spire" {
  set_time_limit(300s)
  (tab, hand) = (open_following_tower(), each("mouse", "finger"))
  for k in 0..9 {
    stray = if hand == "finger" { F64(k % 3 * 3 - 3) } else { 0 }
    if hand == "mouse" and k > 0 {
      expect tab.is_visible(if k < 7 { raise_words } else { "A bell tower, with 12 storeys." })
    }

    tap_pixel(tab, hand, 966 + stray, 276 - stray)
    expect chosen(tab) == ["Bell tower"] and tab.count(css(".toast")) == max(k - 6, 0)
    expect tab.is_visible(too_tall_words) == (k >= 7)

    // The pause keeps the town from bringing families of its own.
    tab.press("p")
    wait(500ms)
  }

  expect tab.is_visible("A bell tower, with 12 storeys.")
  tab.press("b")
  pause_at_stone(tab, "88")
  expect ledger(tab) == ["1", "1", "88", "1,172"]
}

// The Rossi room and a tower of five storeys stand, and a raise has just been ordered.
fn open_with_waiting_raise() -> BrowserTab {
  tab = open_with_tower()
  tab.press("b")
  pause_at_stone(tab, "42")
  tab.click("Bell tower")
  tap(tab, 14.5, 6.5)
  tab
}

fn hold(tab: BrowserTab, key: Str) {
  tab.key_down(key)
  for _ in 0..10 {
    wait(200ms)
    tab.key_repeat(key)
  }

  tab.key_up(key)
}

test "a press of Rewind that withdraws a raise stops there, and a second goes on to the bare hill" {
  set_time_limit(300s)
  tab = open_with_waiting_raise()
  tab.click("Rewind")
  wait(10s)
  expect ledger(tab) == ["1", "1", "42", "1,218"]
    and tab.attribute("Pause", "aria-pressed") == "true"
  point_at(tab, 14.5, 6.5)
  tab.press("1")
  expect tab.is_visible("A bell tower, with 5 storeys.")

  tab.set_frame_rate(30)
  tab.click("Rewind")
  expect becomes_true(1s, () => ledger(tab)[3] == "1,238")
  wait(1s)
  expect ledger(tab) == ["0", "0", "0", "1,260"]
}

test "holding a key down on Rewind is one press" {
  set_time_limit(300s)
  (tab, key) = (open_with_waiting_raise(), each("r", "enter", "space"))

  // Space only presses a button as it's let go, so the raise has to be kept waiting.
  tab.press("p")
  if key != "r" { tab.focus("Rewind") }
  hold(tab, key)
  wait(10s)
  expect ledger(tab) == ["1", "1", "42", "1,218"]
    and tab.attribute("Pause", "aria-pressed") == "true"
  hold(tab, key)
  wait(2s)
  expect ledger(tab) == ["0", "0", "0", "1,260"]
}

test "once the first family is withdrawn, the next tap founds a town that grows by itself" {
  set_time_limit(300s)
  tab = open_world()
  tab.click("Settle")
  wait(1s)
  tab.click("Rewind")
  expect ledger(tab) == ["0", "0", "0", "1,260"]
  tap(tab, 22.5, 20)
  expect becomes_true(60s, () => ledger(tab)[0] == "2")
}

// The square under a pixel is the town's if pointing there names a home.
fn homes_behind_panel(tab: BrowserTab) -> Int {
  panel = tab.bounding_box(css("header"))
  var found = 0
  for k in 0..16 * 8 {
    tab.point_at(
      css("canvas"),
      panel.x + panel.width * (1 - F64(k % 16) / 32),
      panel.y + panel.height * (1 - F64(k / 16) / 16),
    )
    if tab.has_text(css(".caption"), "Home of") { found += 1 }
  }

  found
}

test "the title panel hides no house on a sheer cliff at the shore, unless the view is moved" {
  set_time_limit(600s)
  tab = open_world()
  tab.resize(1024, 768)
  wait(1s)
  tab.point_at(css("canvas"), 200, 100)
  tab.pointer_down()
  tab.point_at(css("canvas"), 1000, 100)
  tab.pointer_up()
  tap_pixel(tab, "mouse", 290, 100)
  tab.hover("Hurry")
  tab.click("Hurry")
  finished = "The town is finished. Rewind it, and it will grow another way."
  expect becomes_true(90s, () => tab.is_visible(finished))
  wait(10s)
  expect homes_behind_panel(tab) == 0 and ledger(tab)[0] != "0"

  tab.point_at(css("canvas"), 500, 600)
  tab.pointer_down()
  tab.point_at(css("canvas"), 350, 550)
  tab.pointer_up()
  wait(5s)
  expect homes_behind_panel(tab) > 0
}

test "a finger that pointed at a house leaves no outline on the bare hill, but a mouse has one" {
  set_time_limit(300s)
  tab = open_world()
  hold_camera(tab)
  look(tab)
  (bare_44, bare_30) = (color_at(tab, 44.5, 21.5).b, color_at(tab, 30.5, 13.5).b)
  touch(tab, 44.5, 28)
  expect becomes_true(30s, () => ledger(tab)[0] == "1")
  tab.tap("Pause")
  touch(tab, 44.5, 21.5)
  expect tab.is_visible("Home of the Rossi family, with 1 room.")

  tab.tap("Rewind")
  wait(3s)
  look(tab)
  expect ledger(tab)[3] == "1,260" and color_at(tab, 44.5, 21.5).b < bare_44 + 10
  point_at(tab, 30.5, 25)
  look(tab)
  expect color_at(tab, 30.5, 13.5).b > bare_30 + 25
}
