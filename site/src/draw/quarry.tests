import ../rules/grid { columns }
import ../rules/slope { Slope }
import ./masonry

// The places, a quarter of a square apart, where the picture has stone that an empty quarry hasn't.
fn stack_places(stone_left: F32) -> List<Vec2> {
  light = Light(0, pixel: 0.001)
  List
    .filled_by(240 * 160, k => vec2(F32(k % 240) / 4 - 9.9, F32(k / 240) / 4 - 5.9))
    .filter(place => color_at(place, stone_left, light) != color_at(place, 0, light))
}

test "a town on low ground behind a single peak leaves the stack in view" {
  set_time_limit(120s)
  var slope = Slope.level()
  for x in 0..columns { slope.set_height(x, 15 - (x - 21).abs()) }
  var world = World(slope, 7)
  _ = world.invite(vec2(24, 0))
  while not world.growth.is_finished { world.step(1) }
  world.step(5)

  light = Light(world.clock() + 5, pixel: 0.001)
  hidden = stack_places(600).count(place => {
    world.tiles.any(tile => masonry.color_at(tile, place, light) is some(color) and color.a > 0)
  })

  expect hidden == 0
}
