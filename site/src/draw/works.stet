// The public works. They're all in banded marble, which no house is.
import shading { Rgb, direction, noise, sin, srgb, vec2 }
import ./brush { Brush, stripes }
import ./colors { iron, leaves, terracotta, timber, whitewash }
import ./light { lamplight }
import ./tiles { Tile }

const serpentine = srgb(0x2f4f4a)
const verdigris = srgb(0x3fae94)
const bronze = srgb(0xe2a230)
const water = srgb(0x8fdcf5)

fn marble(brush: Brush, along: F32, spacing: F32) -> Rgb {
  whitewash.mix(serpentine, brush.light.cover(stripes(along, spacing, spacing * 0.4)))
}

// ## The piazza

// Nothing of a piazza is further than this from its middle square.
pub const paving_overhang: F32 = 1.05

fn paint_paving(edit brush: Brush) {
  slab = brush.box(0, -0.2, 1, 0.05) - brush.light.pixel * 0.6
  brush.paint(slab, marble(brush, brush.at.x, 0.3333))
  brush.paint(max(slab, -brush.at.y), whitewash)
}

// Each end has a lemon tree and a lamp. This is the one on the right.
pub fn paint_piazza_end(edit brush: Brush, tile: Tile) {
  crown = brush.disc(0.42, 0.5, 0.14 + noise((tile.corner + brush.at) * 12) * 0.06)
  brush.paint(brush.box(0.405, 0, 0.435, 0.4), timber)
  brush.paint(crown, leaves, exposure: brush.at.y * 3 - 0.8)
  brush.paint(max(crown + 0.02, 0.72 - noise(brush.at * 24)), bronze)
  brush.paint(brush.box(0.32, 0, 0.52, 0.2), terracotta)
  brush.paint(min(brush.box(0.83, 0, 0.87, 0.8), brush.archway(0.85, 0.76, 0.98, 0.08)), iron)
  brush.shine(
    brush.box(0.8, 0.79, 0.9, 0.91),
    brush.light.on(whitewash).mix(lamplight, brush.light.night),
  )
  paint_paving(edit brush)
  brush.glow(0.85, 0.8, 0.6, lamplight * (brush.light.night * 0.5))
}

pub fn paint_fountain(edit brush: Brush) {
  (out, y) = ((brush.at.x - 0.5).abs(), brush.at.y)

  // The water rises from the middle, and falls in an arc on each side.
  arc = (vec2((out - 0.21) / 0.21, (y - 0.3) / 0.85).length() - 1).abs() * 0.3
  spray = 0.03 + sin(out * 30 - y * 14 - brush.light.time * 9) * 0.012
  brush.paint(max(arc - spray, 0.25 - y), water, exposure: 1.4)
  brush.paint(
    min(brush.box(0.44, 0, 0.56, 0.6), max(brush.disc(0.5, 0.74, 0.25), y - 0.66)),
    whitewash,
  )
  brush.paint(brush.box(0.03, 0.2, 0.97, 0.33), water)
  brush.paint(brush.box(0, 0, 1, 0.26), marble(brush, y - 0.12, 0.3))
  paint_paving(edit brush)
  brush.glow(0.5, 0.45, 0.9, water * (brush.light.night * 0.25))
}

// ## The bell tower

fn paint_marble_wall(edit brush: Brush, shape: F32) {
  brush.paint(
    shape - brush.light.pixel * 0.6,
    marble(brush, brush.at.y - 0.25, 0.5),
    exposure: 0.9 + (brush.at.x - 0.5) * brush.light.sun.x,
  )
}

pub fn paint_gateway(edit brush: Brush) {
  opening = brush.archway(0.5, -0.1, 0.82, 0.29)
  paint_marble_wall(edit brush, brush.box(0, 0, 1, 1))
  brush.paint(max(opening - 0.06, -brush.at.y), whitewash)
  brush.paint(max(opening, -brush.at.y), serpentine * 0.5, exposure: 0)
  brush.paint(brush.box(-0.04, 0.92, 1.04, 1), whitewash)
  brush.glow(0.5, 0.6, 0.6, lamplight * (brush.light.night * brush.light.cover(opening) * 0.6))
}

pub fn paint_shaft(edit brush: Brush) {
  paint_marble_wall(edit brush, brush.box(0.08, 0, 0.92, 1))
  brush.paint(brush.archway(0.5, 0.36, 0.64, 0.045), iron, exposure: 0)
}

pub fn paint_belfry(edit brush: Brush) {
  light = brush.light
  opening = brush.archway(0.5, 0.14, 0.88, 0.33)
  paint_marble_wall(edit brush, brush.box(0.04, 0, 0.96, 1))
  brush.shine(opening, light.on(iron, 0).mix(lamplight * 0.55, light.night))
  brush.paint(min(brush.box(-0.04, 0, 1.04, 0.1), brush.box(-0.06, 0.92, 1.06, 1)), whitewash)

  // This is measured from the bell's pivot, and turns with it.
  on_bell = (brush.at - vec2(0.5, 0.8)).rotate(direction(sin(light.time * 4) * light.noon * 0.75))
  var bell = Brush { at: on_bell, light }
  body =
    min(bell.archway(0, -0.44, -0.03, 0.13 + on_bell.y.powi(4) * 2.6), bell.disc(0, -0.47, 0.05))
  brush.shine(body, light.on(bronze, 1.2).mix(lamplight, light.night))
  brush.glow(0.5, 0.5, 0.98, lamplight * (light.night * 0.5))
}

// A spire is no higher than this above the foot of its belfry.
pub const spire_top: F32 = 1.95

// It stays within its square, since the camera leaves only one to spare above the town.
pub fn paint_spire(edit brush: Brush) {
  (out, y) = (brush.at.x - 0.5, brush.at.y)
  cone = max((out.abs() - 0.46 * (1 - y / 0.84)) * 0.88, -y)
  brush.paint(cone, verdigris, exposure: 0.8 + out * brush.light.sun.x * 2)
  brush.paint(brush.disc(0.5, 0.85, 0.06), bronze)
}
