// Paints any tile: the arches, stairs and rooftops here, and the rooms in their own module.
import shading { Quad, Rgba, Vec2, floor, noise, saturate, smoothstep, vec2 }
import ./brush { Brush, stripes }
import ./colors { iron, leaves, stone, terracotta, timber, whitewash }
import ./light { Light, lamplight }
import ./rooms { paint_flowers, paint_wall }
import ./tiles { Tile }

const rising_seconds: F32 = 0.45

// There's a margin around the square for balconies and halos.
pub fn quad(tile: Tile) -> Quad { Quad.square(tile.corner + 0.5, 0.98) }

pub fn color_at(tile: Tile, place: Vec2, light: Light) -> Rgba? {
  offset = place - tile.corner
  at = vec2(0.5 + (offset.x - 0.5) * tile.facing, offset.y)

  // A new piece goes up a course at a time.
  progress = (light.time - tile.built_at) / rising_seconds
  if progress < 0 or (progress < 1 and at.y > floor(progress * 5 + 1) / 5) { return none }

  var brush = Brush { at, light }
  match tile.look {
    :room => rooms.paint(edit brush, tile)
    :arch => paint_arch(edit brush, tile)
    :half_arch => paint_half_arch(edit brush, tile)
    :open_stair => paint_flight(edit brush)
    :vaulted_stair => {
      paint_arch(edit brush, tile)
      paint_flight(edit brush)
    }
    :terrace => paint_terrace(edit brush, tile)
    :roof => if progress > 1 { paint_roof(edit brush, tile) }
    :railing => if progress > 1 { paint_railing(edit brush) }
  }

  brush.color
}

// The passage is in shadow by day, and has a lantern by night.
fn paint_arch(edit brush: Brush, tile: Tile) {
  paint_wall(edit brush, tile, brush.box(0, 0, 1, 1))
  opening = brush.archway(0.5, 0, 0.86, 0.37)
  brush.paint(brush.archway(0.5, 0, 0.91, 0.42), stone)
  gloom = 0.2 + smoothstep(0.8, -0.2, brush.at.y) * 0.25
  brush.paint(opening, tile.plaster.mix(terracotta, 0.3) * gloom, exposure: 0)
  lantern = lamplight * saturate(brush.light.night + brush.light.dusk * 0.4)
  brush.glow(0.5, 0.7, 1.1, lantern * (brush.light.cover(opening) * 0.45))
}

fn paint_half_arch(edit brush: Brush, tile: Tile) {
  curve = brush.disc(0, -0.12, 0.94)
  body = max(brush.box(0, 0, 1, 1), -curve)
  paint_wall(edit brush, tile, body)
  brush.paint(max(body, curve - 0.09), stone, exposure: 0.6)
}

fn paint_flight(edit brush: Brush) {
  at = brush.at
  tread = at.y - floor(at.x * 5 + 1) / 5
  steps = max(max(brush.box(0, 0, 1.01, 1), tread), -brush.archway(0.7, -1, 0.36, 0.17))
  brush.paint(steps, stone * 0.8)
  brush.paint(max(steps, -tread - 0.06), whitewash)
  rail = min(stripes(at.x - 0.1, 0.4, 0.015), at.x + 0.38 - at.y)
  brush.paint(max(max(rail, -tread), brush.box(0.08, 0, 0.92, at.x + 0.4)), iron)
}

// It's low enough to stay under any wedge of sky that crosses its square.
fn paint_roof(edit brush: Brush, tile: Tile) {
  at = brush.at
  pitch = max(at.y - (0.58 - (at.x - 0.5).abs()) * 0.48, -0.03 - at.y)
  ribs = brush.light.cover(stripes(at.x, 0.11, 0.025))
  brush.paint(pitch, terracotta * (0.7 + tile.luck * 0.35 - ribs * 0.22), exposure: 0.6 + at.y * 2)
}

fn paint_railing(edit brush: Brush) {
  bars = min(stripes(brush.at.x, 0.2, 0.012), 0.28 - brush.at.y)
  brush.paint(max(brush.box(0, 0, 1, 0.3), bars), iron)
}

fn paint_terrace(edit brush: Brush, tile: Tile) {
  if tile.luck < 0.55 { paint_pergola(edit brush, tile) } else { paint_parasol(edit brush, tile) }
  brush.paint(
    max(
      brush.box(0, 0, 1, 0.24),
      min(stripes(brush.at.x, 0.125, 0.06), 0.07 - (brush.at.y - 0.12).abs()),
    ),
    whitewash,
  )
  brush.glow(0.5, 0.5, 0.7, lamplight * (brush.light.night * 0.3))
}

fn paint_pergola(edit brush: Brush, tile: Tile) {
  at = brush.at
  brush.paint(
    max(brush.box(0.03, 0, 0.97, 0.76), min(stripes(at.x - 0.1, 0.8, 0.045), 0.72 - at.y)),
    timber,
  )
  vine = brush.line(vec2(0.13, 0.79), vec2(0.87, 0.79), 0.02 + noise((tile.corner + at) * 8) * 0.11)
  if tile.luck < 0.25 {
    paint_flowers(edit brush, vine)
  } else {
    brush.paint(vine, leaves, exposure: at.y * 3 - 1.6)
  }
}

fn paint_parasol(edit brush: Brush, tile: Tile) {
  at = brush.at
  brush.paint(brush.box(0.485, 0, 0.515, 0.7), timber)
  band = brush.light.cover(stripes((at.x - 0.5) / max(1.2 - at.y, 0.1), 0.44, 0.22) * 0.5)
  brush.paint(
    max(brush.disc(0.5, 0.34, 0.52), 0.62 - at.y),
    whitewash.mix(tile.woodwork * 1.6, band),
  )
}
