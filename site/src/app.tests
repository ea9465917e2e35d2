// The page as a whole: its GPU, and its toolbar. What can be done on it is tested in tests/.
import test_tabs { becomes_true, css, open_blank_tab, open_tab, wait }
import ./tests/helpers/pixels { color_at, look }
import ./tests/helpers/tabs {
  bare_hill_words, bare_ledger, chosen, hold_camera, ledger, open_world, refusals, stroke, tap,
  tap_three_plots, visit_world, wait_for_families,
}

with test_tabs

test "the town outlives its GPU" {
  set_time_limit(300s)
  tab = open_world()
  hold_camera(tab)
  tap(tab, 22.5, 20)
  wait(5s)
  tab.lose_gpu(missing_for: 1s)
  wait(4s)
  look(tab)
  expect color_at(tab, 22.5, 9.15).is_yellow()
}

test "a click on the blank page, before there's a hill to see, founds no town" {
  set_time_limit(300s)
  tab = open_world()
  tab.lose_gpu(missing_for: 4s)
  tab.reload()
  tap(tab, 22.5, 20)
  wait(10s)
  expect tab.is_visible(bare_hill_words)
}

test "no tap, stroke or scroll counts while there's no picture to aim it at" {
  set_time_limit(300s)
  tab = open_world()
  tab.lose_gpu(missing_for: 4s)
  if each("starting", "lost") == "starting" { tab.reload() }
  wait(1s)
  stroke(tab, (10, 24), (20, 24))
  tab.scroll_by(css("canvas"), 0, -300)
  tap(tab, 22.5, 20)
  wait(8s)

  // The hill is still bare and as it was, and the camera hasn't moved.
  expect ledger(tab) == bare_ledger
  tap_three_plots(tab, 0s)
  wait_for_families(tab, 3)
  expect ledger(tab) == ["3", "3", "73", "1,187"]
}

test "a browser with no GPU is told so" {
  tab = open_tab("/")
  expect tab.is_visible("This page needs a browser with WebGPU.")
}

test "on a phone the whole toolbar is in view, and a finger can order a tower" {
  set_time_limit(300s)
  tab = open_blank_tab()
  tab.add_touch_screen()
  visit_world(tab, 360, 640)
  hold_camera(tab)
  tab.tap("Settle")
  tab.tap("Bell tower")

  // At this size a square is 360 / 56 pixels, and this is the middle of (14, 4).
  tab.finger_down(css("canvas"), 138, 468)
  tab.finger_up()
  expect chosen(tab) == ["Family"] and not tab.has_text(css(".caption"), "tower")
  expect becomes_true(30s, () => ledger(tab)[2] == "42")
  tab.finger_down(css("canvas"), 138, 468)
  tab.finger_up()
  expect tab.is_visible("A bell tower, with 5 storeys.") and refusals(tab) == 0

  labels = [
    "Family",
    "Piazza",
    "Bell tower",
    "Rewind",
    "Pause",
    "Build",
    "Hurry",
    "Show all claims",
    "Show the whole town",
    "Start over",
  ]
  for width in [360, 545, 600] {
    tab.resize(width, 640)
    for label in labels {
      box = tab.bounding_box(label)
      expect box.x >= 0 and box.x + box.width <= F64(width) and box.y + box.height <= 640
    }
  }
}
