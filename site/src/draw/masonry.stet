// Paints any tile: the arches, stairs and rooftops here, and the rooms and works in their own
// modules.
import shading { Quad, Rgba, Vec2, floor, noise, rgb, saturate, sin, smoothstep, step, vec2 }
import ./brush { Brush, stripes }
import ./colors { iron, leaves, stone, terracotta, timber, whitewash }
import ./light { Light, lamplight }
import ./patterns { hash }
import ./rooms { paint_flowers, paint_wall }
import ./tiles { Tile }
import ./works

const rising_seconds: F32 = 0.45

// There's a margin around the square for balconies and halos.
pub fn quad(tile: Tile) -> Quad { Quad.square(tile.corner + 0.5, 0.98) }

pub fn color_at(tile: Tile, place: Vec2, light: Light) -> Rgba? {
  offset = place - tile.corner
  at = vec2(0.5 + (offset.x - 0.5) * tile.facing, offset.y)

  // A new piece goes up a course at a time.
  progress = (light.time - tile.built_at) / rising_seconds
  if progress < 0 or (progress < 1 and at.y > floor(progress * 5 + 1) / 5) { return none }

  var brush = Brush { at, light }
  match tile.look {
    :room => rooms.paint(edit brush, tile)
    :arch => paint_arch(edit brush, tile)
    :half_arch => paint_half_arch(edit brush, tile)
    :open_stair => paint_flight(edit brush, tile)
    :vaulted_stair => {
      paint_arch(edit brush, tile)
      paint_flight(edit brush, tile)
    }
    :alley => paint_alley(edit brush, tile)
    :washing => {
      paint_alley(edit brush, tile)
      paint_washing(edit brush, tile)
    }
    :terrace => paint_terrace(edit brush, tile)
    :piazza_end => works.paint_piazza_end(edit brush, tile)
    :fountain => works.paint_fountain(edit brush)
    :gateway => works.paint_gateway(edit brush)
    :shaft => works.paint_shaft(edit brush)
    :belfry => works.paint_belfry(edit brush)
    :spire => if progress > 1 { works.paint_spire(edit brush) }
    :roof => if progress > 1 { paint_roof(edit brush, tile) }
    :railing => if progress > 1 { paint_railing(edit brush) }
  }

  brush.color
}

fn paint_alley(edit brush: Brush, tile: Tile) {
  place = tile.corner + brush.at
  course = floor(place.y * 6)
  block = hash(vec2(floor(place.x * 3 + course * 0.5), course))
  wall = rgb(0.36, 0.24, 0.27) * (0.85 + block * 0.2 + noise(place * 0.6) * 0.3)
  brush.paint(brush.box(0, 0, 1, 1) - brush.light.pixel, wall, exposure: 0)
}

fn paint_washing(edit brush: Brush, tile: Tile) {
  at = brush.at
  drop = 0.88 + (at.x - 0.5).powi(2) * 0.35 - at.y
  along = at.x + sin(brush.light.time * 2.5 + at.x * 5 + tile.luck * 90) * drop * 0.14
  garment = hash(tile.corner + floor(along * 4))
  dye = whitewash.mix(tile.plaster, step(0.55, garment))
  brush.paint(max(drop.abs() - 0.005, brush.box(0, 0, 1, 1)), stone)
  brush.paint(
    max(
      max(stripes(along - 0.125, 0.25, 0.17), brush.box(0.06, 0, 0.94, 1)),
      max(-drop, drop - 0.14 - garment * 0.14),
    ),
    dye,
  )
}

// The passage is in shadow by day, and has a lantern by night.
fn paint_arch(edit brush: Brush, tile: Tile) {
  paint_wall(edit brush, tile, brush.box(0, 0, 1, 1))
  opening = brush.archway(0.5, 0, 0.86, 0.37)
  brush.paint(brush.archway(0.5, 0, 0.9, 0.41), tile.plaster.mix(whitewash, 0.4))
  gloom = 0.2 + smoothstep(0.8, -0.2, brush.at.y) * 0.25
  brush.paint(opening, tile.plaster.mix(terracotta, 0.3) * gloom, exposure: 0)
  lantern = lamplight * saturate(brush.light.night + brush.light.dusk * 0.4)
  brush.glow(0.5, 0.7, 1.1, lantern * (brush.light.cover(opening) * 0.45))
}

fn paint_half_arch(edit brush: Brush, tile: Tile) {
  curve = brush.disc(0, -0.12, 0.94)
  body = max(brush.box(0, 0, 1, 1), -curve)
  paint_wall(edit brush, tile, body)
  brush.paint(max(body, curve - 0.09), stone, exposure: 0.6)
}

fn paint_flight(edit brush: Brush, tile: Tile) {
  at = brush.at
  tread = at.y - floor(at.x * 5 + 1) / 5
  steps = max(brush.box(0, 0, 1.01, 1), tread)
  brush.paint(steps, tile.plaster * 0.8)
  brush.paint(max(steps, -tread - 0.06), whitewash)
  rail = min(stripes(at.x - 0.1, 0.4, 0.015), at.x + 0.38 - at.y)
  brush.paint(max(max(rail, -tread), brush.box(0.08, 0, 0.92, at.x + 0.4)), iron)
}

// No roof, railing or stair rail is higher than this above the foot of its piece.
pub const rooftop: F32 = 1.35

// It's low enough to stay under any wedge of sky that crosses its square.
fn paint_roof(edit brush: Brush, tile: Tile) {
  at = brush.at
  pitch = max(at.y - (0.58 - (at.x - 0.5).abs()) * 0.48, -0.03 - at.y)
  ribs = brush.light.cover(stripes(at.x, 0.11, 0.025))
  brush.paint(pitch, terracotta * (0.7 + tile.luck * 0.35 - ribs * 0.22), exposure: 0.6 + at.y * 2)
}

fn paint_railing(edit brush: Brush) {
  bars = min(stripes(brush.at.x, 0.2, 0.012), 0.28 - brush.at.y)
  brush.paint(max(brush.box(0, 0, 1, 0.3), bars), iron)
}

fn paint_terrace(edit brush: Brush, tile: Tile) {
  if tile.luck < 0.55 { paint_pergola(edit brush, tile) } else { paint_parasol(edit brush, tile) }
  brush.paint(
    max(
      brush.box(0, 0, 1, 0.24),
      min(stripes(brush.at.x, 0.125, 0.06), 0.07 - (brush.at.y - 0.12).abs()),
    ),
    whitewash,
  )
  brush.glow(0.5, 0.5, 0.7, lamplight * (brush.light.night * 0.3))
}

fn paint_pergola(edit brush: Brush, tile: Tile) {
  at = brush.at
  brush.paint(
    max(brush.box(0.03, 0, 0.97, 0.76), min(stripes(at.x - 0.1, 0.8, 0.045), 0.72 - at.y)),
    timber,
  )
  vine = brush.line(vec2(0.13, 0.79), vec2(0.87, 0.79), 0.02 + noise((tile.corner + at) * 8) * 0.11)
  if tile.luck < 0.25 {
    paint_flowers(edit brush, vine)
  } else {
    brush.paint(vine, leaves, exposure: at.y * 3 - 1.6)
  }
}

fn paint_parasol(edit brush: Brush, tile: Tile) {
  at = brush.at
  brush.paint(brush.box(0.485, 0, 0.515, 0.7), timber)
  band = brush.light.cover(stripes((at.x - 0.5) / max(1.2 - at.y, 0.1), 0.44, 0.22) * 0.5)
  brush.paint(
    max(brush.disc(0.5, 0.34, 0.52), 0.62 - at.y),
    whitewash.mix(tile.woodwork * 1.6, band),
  )
}
