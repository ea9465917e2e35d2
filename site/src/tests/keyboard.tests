// Working the page with only a keyboard.
import random
import test_tabs { BrowserTab, css, wait }
import ../rules/grid { Spot }
import ./helpers/pixels { color_at, look }
import ./helpers/tabs {
  bare_hill_words, bare_ledger, chosen, cursor_start, hold_camera, ledger, open_world,
  pause_at_stone, point_at, press_times, steer, wait_for_families,
}

with test_tabs

test "with only a keyboard, a family can be settled at a chosen place, and pointed at" {
  set_time_limit(300s)
  tab = open_world()

  // The cursor begins on the ground halfway up, at (24, 9).
  tab.press("tab")
  press_times(tab, "left", 2)
  tab.press("enter")
  wait_for_families(tab, 1, within: 10s)
  tab.press("p")

  expect tab.is_visible("Home of the Rossi family, with 1 room.")
  tab.press("left")
  tab.press("enter")
  expect tab.is_visible("That would take the Rossi family's daylight.")
}

test "with only a keyboard, a piazza can be ordered" {
  set_time_limit(300s)
  tab = open_world()
  for key in ["tab", "enter", "2"] { tab.press(key) }
  press_times(tab, "left", 4)
  expect chosen(tab) == ["Piazza"] and tab.is_visible("A piazza here would take 12 blocks.")
  tab.press("enter")
  expect chosen(tab) == ["Family"] and tab.is_visible("A piazza, with a fountain.")
}

test "the keyboard's cursor is drawn and explained while the canvas has the focus, and + zooms in" {
  set_time_limit(300s)
  tab = open_world()
  hint = "Arrows move, Shift and arrows draw, and Enter settles the first family."
  tab.press("tab")
  press_times(tab, "up", 3)
  look(tab)
  expect tab.is_visible(hint) and color_at(tab, 23.9, 12.5).is_pale()

  // Twice as near, its frame is twice as far from its middle.
  press_times(tab, "+", 2)
  look(tab)
  expect color_at(tab, 23.3, 12.5).is_pale() and not color_at(tab, 23.9, 12.5).is_pale()
  tab.press("tab")
  look(tab)
  expect not tab.is_visible(hint) and not color_at(tab, 23.3, 12.5).is_pale()
}

test "Enter only brings back a cursor that the mouse has hidden, and then it taps" {
  set_time_limit(300s)
  tab = open_world()
  tab.press("tab")
  point_at(tab, 40.5, 25.5)
  expect tab.is_visible(bare_hill_words)
  tab.press("enter")
  expect tab.is_visible("Arrows move, Shift and arrows draw, and Enter settles the first family.")
  wait(10s)
  expect ledger(tab) == bare_ledger

  tab.press("enter")
  pause_at_stone(tab, "22")
  expect ledger(tab) == ["1", "1", "22", "1,238"]
  expect tab.is_visible("Home of the Rossi family, with 1 room.")
}

// ## Compared with a mouse

// A viewer with a mouse, or else with a keyboard whose `cursor` is on this square.
type Hand { cursor: Spot? }

fn Hand.go_to(edit self, tab: BrowserTab, spot: Spot, held: Str = "") {
  from = @cursor else return point_at(tab, F64(spot.x) + 0.5, F64(spot.y) + 0.2)
  steer(tab, from, spot, held: held)
  @cursor = spot
}

fn Hand.draw_to(edit self, tab: BrowserTab, spot: Spot) {
  if @cursor is not none { return @go_to(tab, spot, held: "shift+") }
  tab.pointer_down()
  @go_to(tab, spot)
  tab.pointer_up()
}

fn Hand.tap(self, tab: BrowserTab) {
  if @cursor is not none { return tab.press("space") }
  tab.pointer_down()
  tab.pointer_up()
}

// Draws a ledge, invites two families, points here and there, and tells all that the page said.
fn visit_by(take hand: Hand, seed: Int) -> List<Text> {
  tab = open_world()
  var rng = random.new(seed), said = List<Text>()
  hold_camera(tab)
  if hand.cursor is not none { tab.press("tab") }
  ledge = rng.between(4, 8)
  hand.go_to(tab, Spot { x: 12, y: ledge })
  hand.draw_to(tab, Spot { x: 20, y: ledge })
  homes = [Spot { x: rng.between(13, 15), y: ledge }, Spot { x: 20, y: ledge + 1 }]
  for home in homes {
    hand.go_to(tab, home)
    hand.tap(tab)
  }

  wait_for_families(tab, 2)
  tab.press("p")
  for k in 0..16 {
    home = homes[k / 8]
    hand.go_to(tab, Spot { x: home.x + rng.between(-1, 1), y: home.y + rng.below(2) })

    // Over a square that's nobody's, the caption is a hint, and each hand has its own.
    words = copy tab.texts(css(".caption"))[0]
    said.push(if words.starts_with("Home") or words.starts_with("This") { words } else { "" })
  }

  said += ledger(tab)
  tab.close()
  said
}

test "a keyboard draws, invites and finds out just what a mouse does" {
  set_time_limit(300s)
  seed = each(0..3)
  by_mouse = visit_by(Hand { cursor: none }, seed)
  expect by_mouse.count(words => words.contains("family")) >= 6
  expect visit_by(Hand { cursor: cursor_start }, seed) == by_mouse
}
