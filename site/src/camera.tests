import random { Rng }
import test_tabs { BrowserTab, becomes_true, css, wait }
import ./draw/light { Light }
import ./draw/tiles { Glazing, Look, Tile }
import ./hills { Hill }
import ./rules/grid { at }
import ./tests/helpers/slopes { any_slope, cliff, jagged, slope_of }
import ./tests/helpers/tabs {
  drag_mouse, finished_words, ledger, open_world, press_times, tap_pixel, wait_for_families,
}
import ./tests/helpers/worlds { ask_for }
import ./world { Choice, World }

fn sized(window: Vec2) -> Camera {
  var camera = Camera()
  camera.resize(window)
  camera
}

fn Camera.sees(self, place: Vec2) -> Bool {
  (top_left, bottom_right) = (@place_under(Vec2.zero()), @place_under(@window))
  top_left.x < place.x < bottom_right.x and bottom_right.y < place.y < top_left.y
}

fn is_near(a: F32, b: F32) -> Bool { (a - b).abs() < 0.001 * max(b, 1) }

fn any_window(edit rng: Rng) -> Vec2 {
  vec2(F32(rng.between(300, 3000)), F32(rng.between(300, 2000)))
}

fn any_point(window: Vec2, edit rng: Rng) -> Vec2 {
  window * vec2(F32(rng.float()), F32(rng.float()))
}

// Half of them are at the very edge of the town.
fn any_plot(edit rng: Rng) -> Spot {
  Spot { x: rng.between(-10, 62).clamp(4, columns - 1), y: rng.between(-6, 50).clamp(1, rows - 1) }
}

fn Camera.drag_at_random(edit self, zoom: F32, edit rng: Rng) {
  from = any_point(@window, edit rng)
  to = any_point(@window, edit rng)
  @drag(from, to, zoom)
}

// The corners of the box around all that's painted of a tile, from its square's corner. They're
// as near as the samples are, which is 0.04 of a square.
fn painted_box(look: Look, facing: F32 = 1, glazing: Glazing = :blind) -> (Vec2, Vec2) {
  var low = vec2(9, 9), high = vec2(-9, -9)
  gray = shading.rgb(0.5, 0.5, 0.5)
  for k in 0..3 * 2500 {
    tile = Tile {
      look,
      corner: Vec2.zero(),
      built_at: 0,
      luck: 0.1 + F32(k / 2500) * 0.3,
      plaster: gray,
      woodwork: gray,
      has_eaves: true,
      facing,
      glazing,
    }

    place = vec2(F32(k % 50), F32(k / 50 % 50)) / 25 - 0.5
    if masonry.color_at(tile, place, Light(9, pixel: 0.001)) is some(color) and color.a > 0 {
      (low, high) = (low.min(place), high.max(place))
    }
  }

  (low, high)
}

fn painted_corners(look: Look) -> List<Vec2> {
  (low, high) = painted_box(look)
  [low - 0.04, high + 0.04]
}

const roof_corners = painted_corners(:roof)
const terrace_corners = painted_corners(:terrace)
const spire_corners = painted_corners(:spire)

fn Camera.sees_roof(self, corner: Vec2) -> Bool { roof_corners.all(it => @sees(corner + it)) }
fn Camera.sees_terrace(self, corner: Vec2) -> Bool { terrace_corners.all(it => @sees(corner + it)) }
fn Camera.sees_spire(self, corner: Vec2) -> Bool { spire_corners.all(it => @sees(corner + it)) }

// ## Moving the view

test "a window of any shape shows the whole hill at first" {
  window = each(vec2(1440, 900), vec2(390, 800), vec2(3000, 500))
  (top_left, bottom_right) =
    (sized(window).place_under(Vec2.zero()), sized(window).place_under(window))
  expect top_left.x < 0 and top_left.y > 32.9 and bottom_right.x > 48 and bottom_right.y < 0
}

test "what's grabbed stays under the pointer, and the camera stays put until it's released" {
  var camera = sized(vec2(560, 380))
  camera.drag(vec2(270, 230), vec2(300, 200), 2)
  camera.glide_toward(whole_hill, 60)
  expect (camera.place_under(vec2(320, 200)) - vec2(21, 10)).length() < 0.01

  camera.release()
  camera.glide_toward(whole_hill, 60)
  expect (camera.place_under(vec2(270, 230)) - vec2(20, 10)).length() < 0.01
}

test "any square that's brought into view is in the window, at any zoom" (
  squares: List<(u8, u8, u8)>,
) {
  window = each(vec2(1440, 900), vec2(390, 800), vec2(3000, 500))
  var camera = sized(window)
  for (x, y, zoom) in squares {
    place = vec2(F32(Int(x) % columns), F32(Int(y) % rows)) + 0.5
    camera.zoom_at(place, 0.2 + F32(zoom) / 50)
    camera.bring_into_view(place)
    (top_left, bottom_right) = (camera.place_under(Vec2.zero()), camera.place_under(window))
    expect top_left.x <= place.x <= bottom_right.x and bottom_right.y <= place.y <= top_left.y
  }
}

test "going back to following begins from the view that's there" (seed: u16) {
  var rng = random.new(seed)
  var camera = sized(any_window(edit rng))
  camera.drag_at_random(1 + F32(rng.float()) * 5, edit rng)
  held: Camera = copy camera
  camera.release()
  camera.glide_toward(whole_hill, 0)
  expect is_near(camera.scale, held.scale) and (camera.center - held.center).length() < 0.001
}

// ## Resizing the window

// A window's edge is nudged as often as it's given a whole new shape.
fn next_window(window: Vec2, edit rng: Rng) -> Vec2 {
  if rng.chance(0.5) { return any_window(edit rng) }
  window + vec2(F32(rng.between(-20, 20)), F32(rng.between(-20, 20)))
}

test "in any new window, a view that's been moved keeps its middle, and its scale if it may" (
  seed: u16,
) {
  var rng = random.new(seed)
  var camera = sized(any_window(edit rng))
  for _ in 0..12 {
    camera.drag_at_random(0.3 + F32(rng.float()) * 3, edit rng)
    (middle, scale) = (camera.place_under(camera.window / 2), copy camera.scale)
    window = next_window(camera.window, edit rng)
    camera.resize(window)
    camera.glide_toward(whole_hill, 1)

    (smallest, largest) = (sized(window).scale, min(window.x, window.y) / 6)
    expect is_near(camera.scale, min(max(scale, smallest), largest))

    // One that's now zoomed right out may have to move, to show the roofs.
    corners = [vec2(4, 2), vec2(47, 32)]
    if scale > smallest {
      expect (camera.place_under(window / 2) - middle).length() < 0.001
    } else {
      expect corners.all(corner => camera.sees_roof(corner))
    }
  }
}

test "a view that's following is just what it would be if the window had always been that size" (
  seed: u16,
) {
  var rng = random.new(seed)
  last = any_window(edit rng)
  var resized = sized(any_window(edit rng)), steady = sized(last)
  for _ in 0..rng.between(1, 8) {
    (town, seconds) = (around([any_plot(edit rng)]), F32(rng.float()) * 4)
    resized.resize(any_window(edit rng))
    resized.glide_toward(town, seconds)
    steady.glide_toward(town, seconds)
  }

  resized.resize(last)
  expect is_near(resized.scale, steady.scale) and (resized.center - steady.center).length() < 0.001
}

// What's pointed at, here and there around the middle of a window that's 740 pixels high.
fn words_around_middle(tab: BrowserTab, width: F64) -> List<Text> {
  wait(1s)
  var words = List<Text>()
  for k in 0..60 {
    tab.point_at(css("canvas"), width / 2 + F64(k) * 5 + 100, 370 + F64(k % 6) * 50 - 250)
    words += tab.texts(css(".caption"))
  }

  words
}

test "narrowing the window keeps a close view, until the whole town is asked for" with test_tabs {
  set_time_limit(300s)
  tab = open_world()
  tab.resize(1100, 740)
  tab.press("tab")
  tab.press("enter")
  wait_for_families(tab, 1)
  tab.press("p")
  wait(20s)
  following = words_around_middle(tab, 1100)

  tab.resize(1120, 740)
  wait(20s)
  press_times(tab, "+", 3)
  close = words_around_middle(tab, 1120)
  expect close.has("Home of the Rossi family, with 1 room.") and close != following
  tab.resize(1100, 740)
  expect words_around_middle(tab, 1100) == close

  tab.click("Show the whole town")
  wait(20s)
  expect words_around_middle(tab, 1100) == following
}

// ## Following the town

test "a small town is seen from close by, and a large one from afar" {
  expect around([at(10, 2)]).high == whole_hill.high / 2
  expect around([at(10, 2), at(47, 5)]) == whole_hill
}

test "wherever the view has been, following or zooming right out shows any roof or terrace whole" (
  seed: u16,
) {
  var rng = random.new(seed)
  var camera = sized(any_window(edit rng))
  for _ in 0..20 {
    plots = List.filled_by(rng.between(1, 3), _ => any_plot(edit rng))
    for _ in 0..rng.below(3) { camera.drag_at_random(0.3 + F32(rng.float()) * 3, edit rng) }
    if rng.chance(0.5) {
      camera.release()
      camera.glide_toward(around(plots), 20)
    } else {
      camera.drag_at_random(0.001, edit rng)
      if rng.chance(0.5) { camera.drag_at_random(1, edit rng) }
    }

    for plot in plots {
      corner = vec2(F32(plot.x), F32(plot.y))
      expect camera.sees_terrace(corner) and camera.sees_roof(corner + vec2(0, 1))
      expect camera.sees_spire(corner + vec2(0, 1))
    }
  }
}

test "a camera that follows keeps ahead of a hurried town's roofs and terraces" {
  set_time_limit(120s)
  seed = each(0..12)
  var rng = random.new(seed)
  var world = World(if seed < 6 { Hill.all[seed % 3].slope() } else { jagged(edit rng) }, seed)
  world.camera.resize(any_window(edit rng))
  expect world.tap(:square(at(rng.between(7, 24), 0))) == :accepted
  world.set_pace(:hurry)
  for _ in 0..600 {
    world.step(0.1)
    for tile in world.picture.tiles {
      if tile.look == :roof { expect world.camera.sees_roof(tile.corner) }
      if tile.look == :terrace { expect world.camera.sees_terrace(tile.corner) }
    }
  }
}

test "a camera that follows has a tall tower's spire in view by the time that it's up" {
  // A tower in the dip has to look over the ridge, and rises far above the square that was tapped.
  slope = slope_of(x => if x == 12 { 24 } else if x > 12 { 13 } else { 1 })
  var world = World(slope, 7)
  world.camera.resize(each(vec2(1600, 600), vec2(1120, 740), vec2(360, 640)))
  expect world.tap(:square(at(7, 0))) == :accepted
  world.set_pace(:pause)
  world.step(20)
  world.choose(:tower)
  expect world.tap(:square(at(20, 13))) == :accepted
  world.set_pace(:hurry)
  var sightings = 0
  for _ in 0..100 {
    world.step(0.05)
    for tile in world.picture.tiles.filter(tile => tile.look == :spire) {
      expect tile.corner.y == 25 and world.camera.sees_spire(tile.corner)
      sightings += 1
    }
  }

  expect sightings > 0
}

test "a camera that follows keeps ahead of hurried towers, wherever in its view they're ordered" (
  seed: u16,
) {
  set_time_limit(120s)
  var rng = random.new(seed)
  slope = any_slope(edit rng)
  var world = World(slope, seed)
  world.camera.resize(any_window(edit rng))
  expect world.tap(:square(at(7, 0))) == :accepted
  world.set_pace(:pause)
  world.step(20)
  for _ in 0..6 {
    x = rng.between(4, columns - 1)
    spot = at(x, slope.height(x) + rng.below(6))
    if not world.camera.sees(middle_of(spot)) { continue }
    if ask_for(edit world, :tower, spot) != :accepted { continue }
    world.set_pace(:hurry)
    for _ in 0..40 {
      world.step(0.1)
      if world.growth.queue.is_empty() { world.set_pace(:pause) }
      for tile in world.picture.tiles {
        if tile.look == :spire { expect world.camera.sees_spire(tile.corner) }
      }
    }
  }
}

test "a camera that follows keeps a spire in view as its tower is raised to the top of the town" {
  window = each(vec2(1440, 900), vec2(360, 640), vec2(3000, 500))
  var world = World(slope_of(x => x * 2 - 12), 7)
  world.camera.resize(window)
  expect world.tap(:square(at(7, 0))) == :accepted
  world.choose(:tower)
  expect world.tap(:square(at(20, 25))) == :accepted
  world.choose(:tower)
  world.set_pace(:hurry)
  for top in 29..=31 {
    while not world.picture.tiles.any(tile => tile.look == :belfry and tile.corner.y == F32(top)) {
      world.step(0.05)
      if world.growth.queue.is_empty() { world.set_pace(:pause) }
      expect world.picture.tiles.all(
        tile => tile.look != :spire or world.camera.sees_spire(tile.corner)
      )
    }

    expect world.tap(:square(at(20, 25))) == if top < 31 { :accepted } else { :refused(:too_tall) }
  }
}

// ## The title panel

test "nothing that's painted for a piece is above or to the left of where the camera expects" {
  storeroom = Piece.room(Room { family: 0 })
  with_balcony = Piece.room(Room { family: 0, window: Outlook { side: :left, is_wide: true } })
  (own_square, above) = (vec2(0, 0), vec2(0, 1))
  for (piece, look, offset) in [
    (storeroom, Look.room, own_square),
    (with_balcony, Look.room, own_square),
    (storeroom, Look.roof, above),
    (Piece.arch, Look.arch, own_square),
    (Piece.arch, Look.railing, above),
    (Piece.half_arch(:left), Look.half_arch, own_square),
    (Piece.stair, Look.open_stair, own_square),
    (Piece.stair, Look.vaulted_stair, own_square),
    (Piece.terrace, Look.terrace, own_square),
    (Piece.piazza, Look.piazza_end, vec2(-1, 0)),
    (Piece.gateway, Look.gateway, own_square),
    (Piece.shaft, Look.shaft, own_square),
    (Piece.belfry, Look.belfry, own_square),
    (Piece.belfry, Look.spire, above),
  ] {
    limit = upper_left(at(0, 0), piece)
    glazing: Glazing = if piece == with_balcony { :balcony } else { :shuttered }
    for facing in [1, -1] {
      (low, high) = painted_box(look, facing: F32(facing), glazing: glazing)
      expect low.x < high.x and offset.x + low.x >= limit.x and offset.y + high.y <= limit.y
    }
  }

  // A fountain's spray is the one exception, as README.md says under Limits.
  (basin, spray) = painted_box(:fountain)
  corner = upper_left(at(0, 0), :piazza)
  expect basin.x >= corner.x and corner.y < spray.y < corner.y + 0.3
}

// Whether anything that's painted of the town is above and to the left of this point of the window.
fn paints_behind(world: World, corner: Vec2) -> Bool {
  limit = world.camera.place_under(corner)
  for tile in world.picture.tiles {
    if tile.corner.x - 0.5 > limit.x or tile.corner.y + 1.5 < limit.y { continue }
    for k in 0..1600 {
      place = tile.corner + vec2(F32(k % 40), F32(k / 40)) / 20 - 0.5
      if place.x > limit.x or place.y < limit.y { continue }
      color = masonry.color_at(Tile { ..tile, built_at: 0 }, place, Light(9, pixel: 0.001))
      if color is some(paint) and paint.a > 0 { return true }
    }
  }

  false
}

// A paused town, with some works, on a cliff that's near the shore.
fn cliff_town(edit rng: Rng) -> World {
  (edge, top) = (rng.between(7, 14), rng.between(6, 30))
  slope = cliff(edge, top: top)
  var world = World(slope, rng.below(1000))
  for choice in [Choice.family, :tower, :piazza] {
    _ = ask_for(edit world, choice, at(edge + rng.below(6), slope.height(edge)))
  }

  pieces = world.growth.queue.size + rng.below(40)
  while world.growth.town.layout.pieces.size < pieces or not world.growth.queue.is_empty() {
    world.step(0.3)
  }

  world.set_pace(:pause)
  world
}

test "at rest, a following camera has the town clear of the panel, and only moves if it has to" (
  seed: u16,
) {
  set_time_limit(120s)
  var rng = random.new(seed)
  window = vec2(F32(rng.between(324, 1600)), F32(rng.between(320, 1000)))
  panel = if window.y <= 480 { vec2(312, 116) } else { vec2(min(384, window.x - 16), 166) }
  var world = cliff_town(edit rng)
  world.camera.resize(window)
  var without_panel: World = copy world
  world.camera.panel = panel
  world.step(30)
  without_panel.step(30)

  expect not paints_behind(world, panel)
  expect [vec2(-6.9, 0), vec2(-6.9, 7)].all(by_quarry => world.camera.sees(by_quarry))
  expect world.picture.tiles.all(
    tile => [0, 1].all(k => world.camera.sees(tile.corner + F32(k) * 0.9))
  )
  if not paints_behind(without_panel, panel + without_panel.camera.scale * 0.7) {
    expect world.camera.view() == without_panel.camera.view()
  }

  // Taking hold of the view keeps its scale, and only slides it to put its middle over the hill.
  (scale, center) = (copy world.camera.scale, copy world.camera.center)
  world.camera.drag(window / 2, window / 2, 1)
  expect is_near(world.camera.scale, scale) and is_near(world.camera.center.x, max(center.x, 0))
}

// The square under a pixel is the town's if pointing there names a home.
fn homes_behind_panel(tab: BrowserTab) -> Int {
  panel = tab.bounding_box(css("header"))
  var found = 0
  for k in 0..16 * 8 {
    tab.point_at(
      css("canvas"),
      panel.x + panel.width * (1 - F64(k % 16) / 32),
      panel.y + panel.height * (1 - F64(k / 16) / 16),
    )
    if tab.has_text(css(".caption"), "Home of") { found += 1 }
  }

  found
}

test "the title panel hides no house on a sheer cliff at the shore, unless the view is moved"
    with test_tabs {
  set_time_limit(600s)
  tab = open_world()
  tab.resize(1024, 768)
  wait(1s)
  drag_mouse(tab, (200, 100), (1000, 100))
  tap_pixel(tab, "mouse", 290, 100)
  tab.hover("Hurry")
  tab.click("Hurry")
  expect becomes_true(90s, () => tab.is_visible(finished_words))
  wait(10s)
  expect homes_behind_panel(tab) == 0 and ledger(tab)[0] != "0"

  drag_mouse(tab, (500, 600), (350, 550))
  wait(5s)
  expect homes_behind_panel(tab) > 0
}
