// Opens the page, works it and reads its words. Places are in squares, unless they're called
// pixels.

// ## Opening it

import test_tabs { BrowserTab, becomes_true, css, open_blank_tab, wait }
import ../../rules/grid { Spot }

pub fn visit_world(tab: BrowserTab, width: Int, height: Int) {
  tab.add_gpu()
  tab.resize(width, height)
  tab.set_frame_rate(5)
  tab.set_gpu_drawing(false)
  tab.visit("/?seed=7")
  wait(1s)
}

// At this size a square is 10 pixels, and the harbor's end of the waterline is at (70, 330).
pub fn open_world() -> BrowserTab {
  tab = open_blank_tab()
  visit_world(tab, 560, 380)
  tab
}

// Settle has been pressed, a piazza and a tower have been ordered, and nothing is built yet.
pub fn open_with_orders() -> BrowserTab {
  tab = open_world()
  hold_camera(tab)
  tab.click("Settle")
  tab.click("Pause")
  for (label, x, y, words) in [
    ("Piazza", 20.5, 9.5, "A piazza here would take 12 blocks."),
    ("Bell tower", 14.5, 4.5, "A bell tower here would take 20 blocks."),
  ] {
    tab.click(label)
    point_at(tab, x, y)
    expect chosen(tab) == [label] and tab.is_visible(words)
    tap(tab, x, y)
    expect chosen(tab) == ["Family"] and refusals(tab) == 0
  }

  tab
}

// Settle has been pressed, a tower has been ordered, and the town is paused with nothing built.
pub fn open_with_tower() -> BrowserTab {
  tab = open_world()
  hold_camera(tab)
  tab.click("Settle")
  tab.click("Bell tower")
  tap(tab, 14.5, 4.5)
  tab.click("Pause")
  tab
}

// ## The mouse and fingers

// Zooming all the way out takes hold of the camera, so that it doesn't follow the town.
pub fn hold_camera(tab: BrowserTab) { tab.scroll_by(css("canvas"), 0, 100) }

pub fn point_at(tab: BrowserTab, x: F64, y: F64) {
  tab.point_at(css("canvas"), 70 + x * 10, 330 - y * 10)
}

pub fn tap(tab: BrowserTab, x: F64, y: F64) {
  point_at(tab, x, y)
  tab.pointer_down()
  tab.pointer_up()
}

pub fn touch(tab: BrowserTab, x: F64, y: F64) {
  tab.finger_down(css("canvas"), 70 + x * 10, 330 - y * 10)
  tab.finger_up()
}

pub fn stroke(tab: BrowserTab, from: (F64, F64), to: (F64, F64)) {
  point_at(tab, from.0, from.1)
  tab.pointer_down()
  point_at(tab, to.0, to.1)
  tab.pointer_up()
}

// This and the next go from one pixel to another.
pub fn drag_mouse(tab: BrowserTab, from: (F64, F64), to: (F64, F64)) {
  tab.point_at(css("canvas"), from.0, from.1)
  tab.pointer_down()
  tab.point_at(css("canvas"), to.0, to.1)
  tab.pointer_up()
}

pub fn drag_finger(tab: BrowserTab, from: (F64, F64), to: (F64, F64)) {
  tab.finger_down(css("canvas"), from.0, from.1)
  tab.finger_move(css("canvas"), to.0, to.1)
  tab.finger_up()
}

// A tap at a pixel of the window. A finger rolls a little before it lifts.
pub fn tap_pixel(tab: BrowserTab, hand: Str, x: F64, y: F64) {
  if hand == "finger" {
    drag_finger(tab, (x - 2, y - 2), (x, y))
  } else {
    tab.point_at(css("canvas"), x, y)
    tab.pointer_down()
    tab.pointer_up()
  }
}

pub fn tap_three_plots(tab: BrowserTab, pause: Duration) {
  hold_camera(tab)
  tap(tab, 30.5, 13.5)
  wait(pause)
  tap(tab, 40.5, 19.5)
  wait(pause)
  tap(tab, 14.5, 5.5)
  expect refusals(tab) == 0
}

// ## The keys and the toolbar

// Where the keyboard's cursor first appears on the Headland.
pub const cursor_start = Spot { x: 24, y: 9 }

pub fn press_times(tab: BrowserTab, key: Str, times: Int) {
  for _ in 0..times { tab.press(key) }
}

pub fn steer(tab: BrowserTab, from: Spot, to: Spot, held: Str = "") {
  press_times(tab, held + (if to.y < from.y { "down" } else { "up" }), (to.y - from.y).abs())
  press_times(tab, held + (if to.x < from.x { "left" } else { "right" }), (to.x - from.x).abs())
}

pub fn start_over(tab: BrowserTab) {
  tab.click("Start over")
  tab.click("Take it down")
}

// ## Letting time pass

// Pauses as the stone leaves for a room at (9, 1). That's on level ground, so it's the first piece.
pub fn build_one_room(tab: BrowserTab) {
  tab.click("Cliffs")
  hold_camera(tab)
  tap(tab, 9.5, 1.5)
  wait(1400ms)
  tab.click("Pause")
}

pub fn wait_for_families(tab: BrowserTab, count: Int, within: Duration = 30s) {
  expect becomes_true(within, () => ledger(tab)[0] == "{count}")
}

// A frame is short enough here for the masons to lay one piece at most.
pub fn pause_at_stone(tab: BrowserTab, in_town: Str) {
  tab.set_frame_rate(30)
  for _ in 0..600 {
    if ledger(tab)[2] == in_town { break }
    wait(30ms)
  }

  tab.press("p")
  expect ledger(tab)[2] == in_town
  tab.set_frame_rate(5)
}

// ## What it says

pub const bare_hill_words = "Drag to draw a slope. Then tap where the first family settles."
pub const finished_words = "The town is finished. Rewind it, and it will grow another way."
pub const raise_words = "Raising the bell tower would take 4 blocks."
pub const too_tall_words = "That tower is as tall as it can be."

pub const bare_ledger: List<Text> = ["0", "0", "0", "1,260"]

// Families, rooms, stone in town and stone in the quarry.
pub fn ledger(tab: BrowserTab) -> List<Text> { tab.texts(css(".ledger dd")) }

pub fn chosen(tab: BrowserTab) -> List<Text> { tab.texts(css(".choices [aria-pressed=true]")) }

pub fn is_on(tab: BrowserTab, tool: Str) -> Bool { tab.attribute(tool, "aria-pressed") == "true" }

pub fn refusals(tab: BrowserTab) -> Int { tab.count(css(".toast")) }
