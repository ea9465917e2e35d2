import test_tabs { BrowserTab, becomes_true, wait }
import ../camera { Camera }
import ../hills { Hill }
import ../places { spot_at }
import ../rules/grid { Spot, columns, rows }
import ../rules/town { stone_supply }
import ../tests/helpers/pixels { look }
import ../tests/helpers/slopes { cliff, slope_of }
import ../tests/helpers/tabs { hold_camera, ledger, open_world, stroke }
import ../tests/helpers/worlds { finished_world }
import ./harbor
import ./masonry
import ./sea

// The places, a quarter of a square apart, where the picture has stone that an empty quarry hasn't.
fn stack_places(stone_left: F32) -> List<Vec2> {
  light = Light(0, pixel: 0.001)
  corner = quad().center - vec2(9.9, 5.9)
  around = List.filled_by(80 * 48, k => corner + vec2(F32(k % 80), F32(k / 80)) / 4)
  around.filter(place => color_at(place, stone_left, light) != color_at(place, 0, light))
}

test "a town on low ground behind a single peak leaves the stack in view" {
  set_time_limit(120s)
  var world = finished_world(slope_of(x => 15 - (x - 21).abs()))
  world.step(5)

  light = Light(world.clock() + 5, pixel: 0.001)
  hidden = stack_places(600).count(place => {
    world.picture.tiles.any(
      tile => masonry.color_at(tile, place, light) is some(color) and color.a > 0
    )
  })

  expect hidden == 0
}

fn covers(quad: Quad, place: Vec2) -> Bool {
  [quad.across, quad.down].all(axis => (place - quad.center).dot(axis).abs() <= axis.dot(axis))
}

const full_stack = stack_places(F32(stone_supply))

test "the stack is clear of the sea, and of each square that rock or a building could ever fill" {
  expect full_stack.size > 100
  highest = cliff(0)
  for place in full_stack {
    expect covers(quad(), place) and place.y > sea.level
    expect place.x < -0.5 or not highest.is_rock(spot_at(place))

    // A piece's picture can spill into the squares around it, and its roof is in the one above.
    for k in 0..12 {
      expect not spot_at(place + vec2(F32(k % 3) - 1, F32(k / 3) - 2)).is_in_town()
    }
  }
}

test "no boat or lighthouse stands in front of the stack" (second: u16) {
  light = Light(F32(second), pixel: 0.001)
  for prop in harbor.props(100, light) {
    if prop.kind == :gull { continue }
    near = full_stack.filter(place => covers(prop.quad(), place))
    expect near.all(place => prop.color_at(place, light).a == 0)
  }
}

type Pixels = Int where 300 <= it <= 4000

test "the camera keeps the whole stack in any window, as it follows any town" (
  width: Pixels,
  height: Pixels,
  plots: List<(u8, u8)>,
) {
  window = vec2(F32(width), F32(height))
  spots = plots.map(((x, y)) => Spot { x: Int(x) % columns, y: Int(y) % rows })
  var lens = Camera()
  lens.resize(window)
  for seconds in [0, 1, 60] {
    lens.glide_toward(camera.around(spots), F32(seconds))
    (top_left, bottom_right) = (lens.place_under(Vec2.zero()), lens.place_under(window))
    expect full_stack.all(place => top_left.x < place.x < bottom_right.x)
    expect full_stack.all(place => bottom_right.y < place.y < top_left.y)
  }
}

test "there's room above a roof in the top row, with the stack in view too" {
  set_time_limit(120s)
  window = each(vec2(1400, 900), vec2(1120, 740), vec2(1600, 600))
  var world = finished_world(Hill.cliffs.slope())
  world.camera.resize(window)
  world.step(20)

  // The peak of a roof is less than a third of a square above its room.
  (top_left, bottom_right) =
    (world.camera.place_under(Vec2.zero()), world.camera.place_under(window))
  expect world.picture.tiles.any(tile => tile.look == :roof and tile.corner.y == 32)
  expect top_left.y > 32.8
  expect full_stack.all(place => top_left.x < place.x and bottom_right.y < place.y)
}

// ## On the page

// How many slabs can be seen in each of the stack's nine courses, from the bottom.
fn slabs_seen(tab: BrowserTab) -> List<Int> {
  look(tab)
  List.filled_by(9, course => {
    in_course = 14 - course
    middles = List.filled_by(in_course, k => -4.3 + (F64(k) + 0.5 - F64(in_course) / 2) * 0.33)
    middles.count(x => pixels.color_at(tab, x, 2.95 + F64(course) * 0.3).is_pale())
  })
}

test "on any ground the whole stack can be seen, and it shrinks as the town grows" with test_tabs {
  set_time_limit(600s)
  tab = open_world()
  ground = each("lowest", "highest", "Headland", "Cliffs", "Saddle")
  if ground is "lowest" | "highest" {
    height = if ground == "lowest" { 0.0 } else { 30.0 }
    stroke(tab, (48, height), (5, height))
  } else {
    tab.click(ground)
  }

  hold_camera(tab)
  expect slabs_seen(tab) == [14, 13, 12, 11, 10, 9, 8, 7, 6]
  tab.click("Settle")
  tab.click("Hurry")
  expect becomes_true(60s, () => ledger(tab)[3].to_int() is some(left) and left <= 600)
  tab.click("Pause")
  wait(2s)

  // A slab stands for 14 blocks, and the lowest three courses have 39.
  left = ledger(tab)[3].to_int() else panic("it was a number")
  expect slabs_seen(tab) == [14, 13, 12, left.ceil_div(14) - 39, 0, 0, 0, 0, 0]
}
