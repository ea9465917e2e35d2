// A room's face, which runs from (0, 0) at its lower left to (1, 1).
import shading { Rgb, fract, noise, rgb, smoothstep }
import ./brush { Brush, stripes }
import ./colors { blossom, iron, leaves, stone, terracotta, whitewash }
import ./light { Light, lamplight }
import ./tiles { Tile }

pub fn paint(edit brush: Brush, tile: Tile) {
  paint_wall(edit brush, tile, brush.box(0, 0, 1, 1))
  if tile.door > 0 {
    paint_fanlight(edit brush, tile)
  } else if tile.glazing == :blind {
    if tile.luck < 0.45 {
      paint_creeper(edit brush, tile)
    } else if tile.luck < 0.7 {
      paint_niche(edit brush, tile)
    }
  } else {
    paint_window(edit brush, tile)
    if tile.glazing == :balcony { paint_balcony(edit brush) } else { paint_sill(edit brush, tile) }
  }

  if tile.has_eaves { paint_eaves(edit brush) }
  if tile.door != 0 { paint_door(edit brush, tile) }
}

// A wall is drawn a little large, or the background would show through its seams.
pub fn paint_wall(edit brush: Brush, tile: Tile, shape: F32) {
  at = brush.at
  weathering = noise((tile.corner + at) * 2.3) * 0.16 + noise((tile.corner + at) * 13) * 0.06
  exposure = 1 - smoothstep(0.6, 1, at.y) * (if tile.has_eaves { 0.7 } else { 0.1 })
  brush.paint(
    shape - brush.light.pixel * 0.6,
    tile.plaster * (0.84 + weathering),
    exposure: exposure,
  )
}

fn paint_eaves(edit brush: Brush) {
  ribs = brush.light.cover(stripes(brush.at.x, 0.125, 0.03))
  brush.paint(brush.box(-0.06, 0.89, 1.06, 1), terracotta * (0.85 - ribs * 0.25))
}

// Households light their lamps at different times.
fn glass(tile: Tile, light: Light) -> Rgb {
  light.on(rgb(0.025, 0.045, 0.08))
    .mix(lamplight * (0.45 + tile.luck * 0.4), lampshine(tile, light))
}

fn lampshine(tile: Tile, light: Light) -> F32 {
  smoothstep(0, 0.04, light.night + light.dusk * 0.25 - 0.15 - fract(tile.luck * 7) * 0.92)
}

fn paint_window(edit brush: Brush, tile: Tile) {
  x: F32 = if tile.door < 0 { 0.68 } else { 0.6 }
  slats = brush.light.cover(stripes(brush.at.y, 0.06, 0.015))
  brush.paint(brush.box(x - 0.26, 0.33, x + 0.26, 0.75), tile.woodwork * (1 - slats * 0.35))
  brush.paint(brush.box(x - 0.15, 0.28, x + 0.15, 0.79), whitewash)
  brush.shine(brush.box(x - 0.12, 0.33, x + 0.12, 0.75), glass(tile, brush.light))
  brush.paint(
    min(brush.box(x - 0.008, 0.33, x + 0.008, 0.75), brush.box(x - 0.12, 0.59, x + 0.12, 0.605))
      + brush.light.pixel * 0.3,
    whitewash,
  )
  brush.glow(x, 0.54, 0.85, lamplight * (lampshine(tile, brush.light) * 0.22))
}

// A window over a door has to be small.
fn paint_fanlight(edit brush: Brush, tile: Tile) {
  brush.paint(brush.disc(0.77, 0.8, 0.125), whitewash)
  brush.shine(brush.disc(0.77, 0.8, 0.09), glass(tile, brush.light))
  brush.paint(brush.box(0.22, 0, 0.38, 0.15), terracotta * 0.7)
  brush.paint(brush.disc(0.3, 0.3, 0.13 + noise(brush.at * 18) * 0.06), leaves * 0.7)
}

fn paint_door(edit brush: Brush, tile: Tile) {
  x = 0.5 + tile.door * 0.27
  brush.paint(brush.archway(x, 0, 0.66, 0.19), whitewash)
  brush.paint(brush.archway(x, 0, 0.62, 0.15), tile.woodwork * 0.7, exposure: 1 - brush.at.y)
  brush.paint(brush.disc(x + 0.08, 0.28, 0.018), rgb(0.9, 0.6, 0.1))
  brush.glow(x, 0.6, 0.6, lamplight * (brush.light.night * 0.2))
}

// No sill, eave or cornice of any piece stands further out from its square than this.
pub const trim_overhang: F32 = 0.15

// This stands out from the side wall, where the wedge of sky begins.
fn paint_sill(edit brush: Brush, tile: Tile) {
  brush.paint(brush.box(1, 0.3, 1.12, 0.37), terracotta)
  if tile.luck > 0.4 { paint_flowers(edit brush, brush.disc(1.07, 0.42, 0.05)) }
}

// A balcony stands no further out from its room than this.
pub const balcony_overhang: F32 = 0.45

fn paint_balcony(edit brush: Brush) {
  paint_flowers(edit brush, brush.disc(1.28, 0.24, 0.09))
  brush.paint(brush.box(1, 0.03, 1.42, 0.1), stone)
  brush.paint(
    max(brush.box(1, 0.1, 1.41, 0.42), min(stripes(brush.at.x, 0.1, 0.012), 0.395 - brush.at.y)),
    iron,
  )
}

// A storeroom's blank wall may have a bougainvillea, or a niche with a jar in it.
fn paint_creeper(edit brush: Brush, tile: Tile) {
  sprawl = noise((tile.corner + brush.at) * 4.5) * 0.3
  brush.paint(brush.box(0.33 + sprawl * 0.5, 0, 0.36 + sprawl * 0.5, 0.6), iron)
  paint_flowers(edit brush, brush.disc(0.35 + tile.luck * 0.6, 0.6, 0.06 + sprawl * 1.3))
}

fn paint_niche(edit brush: Brush, tile: Tile) {
  brush.paint(brush.archway(0.5, 0.25, 0.78, 0.18), tile.plaster * 0.7, exposure: 0.2)
  brush.paint(min(brush.disc(0.5, 0.36, 0.1), brush.box(0.455, 0.4, 0.545, 0.54)), tile.woodwork)
  brush.paint(brush.box(0.27, 0.21, 0.73, 0.26), whitewash)
}

pub fn paint_flowers(edit brush: Brush, shape: F32) {
  petals = noise(brush.at * 17)
  brush.paint(shape - petals * 0.05, (leaves * 0.7).mix(blossom, smoothstep(0.32, 0.42, petals)))
}
