import shading { Rgba }
import ../rules/grid { at }
import ../tests/helpers/worlds { build_until, world_with_orders, world_with_raises }
import ./light { Light, day_seconds }
import ./masonry
import ./tiles { Look }

fn finished_tiles() -> List<Tile> {
  var world = world_with_orders()
  build_until(edit world, at(14, 8))
  world.set_pace(:pause)
  world.step(2)
  world.picture.tiles
}

test "a piazza has its fountain in the middle, and a tower runs from its gateway up to a spire" {
  drawn = finished_tiles()
    .filter(tile => tile.look is :piazza_end | :fountain | :gateway | :shaft | :belfry | :spire)
  expect drawn.map(
    tile => "{tile.look.name} {tile.corner.x.to_fixed(0)} {tile.corner.y.to_fixed(0)}"
  )
    == [
      "fountain 20 9", "piazza_end 19 9", "piazza_end 21 9", "gateway 14 4", "shaft 14 5",
      "shaft 14 6", "shaft 14 7", "belfry 14 8", "spire 14 9",
    ]
}

// The belfry's opening, as it's seen at one time by the light of another.
fn belfry_picture(belfry: Tile, time: F32, lit_at: F32) -> List<Rgba?> {
  light = Light { ..Light(lit_at, pixel: 0.001), time, noon: Light(time).noon }
  List.filled_by(25, k => {
    masonry.color_at(belfry, belfry.corner + 0.25 + vec2(F32(k % 5), F32(k / 5)) / 8, light)
  })
}

test "the bell swings while the sun is highest and at no other time, and is lit at night" {
  belfry = finished_tiles().first_where(tile => tile.look == :belfry) else panic("no belfry")
  seconds = List.filled_by(180, k => day_seconds + F32(k))
  noon = seconds.max_by(time => Light(time).sun.y) else panic("a day has seconds")
  for time in seconds {
    moves = belfry_picture(belfry, time, noon) != belfry_picture(belfry, time + 0.3, noon)
    if (time - noon).abs() <= 3 { expect moves }
    if (time - noon).abs() >= 8 { expect not moves }
  }

  midnight = Light(noon + day_seconds / 2)
  expect masonry.color_at(belfry, belfry.corner + 0.5, midnight) is some(bell) and bell.r > 1
}

test "a tower that's being raised is always drawn with one belfry and its spire, on the top storey" {
  var world = world_with_raises(3), tops = List<Int>()
  if each("build", "hurry") == "hurry" { world.set_pace(:hurry) }
  for _ in 0..400 {
    world.step(0.02)
    if world.growth.queue.is_empty() { world.set_pace(:pause) }
    column = world.picture.tiles.filter(tile => tile.corner.x == 14 and tile.corner.y >= 4)
    looks = column.sorted_by(tile => tile.corner.y.to_int_clamped()).map(tile => tile.look)
    if looks.size < 5 {
      expect not looks.has(:belfry) and tops == []
      continue
    }

    expect looks == [Look.gateway] + List.filled(looks.size - 3, Look.shaft) + [:belfry, :spire]
    if not tops.has(looks.size + 2) { tops.push(looks.size + 2) }
  }

  expect tops == [8, 9, 10, 11]
}
