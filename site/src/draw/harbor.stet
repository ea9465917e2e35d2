// The lighthouse, the boats and the gulls. They're scenery, and take nothing from the quarry.
import shading { Quad, Rgb, Rgba, Vec2, direction, modulo, random, sin, vec2 }
import ./brush { Brush, stripes }
import ./colors { iron, plaster_of, terracotta, timber, whitewash, woodwork_of }
import ./light { Light, lamplight }
import ./sea

pub type Kind = lighthouse | rowboat | sailboat | gull

// `phase` is an angle, which drives the rocking of a boat or the beat of a wing.
pub data Prop { kind: Kind, at: Vec2, size: F32, color: Rgb, phase: F32 }

// Where the boats are moored, in the order that they're bought.
const moorings: [F32; _] = [-1.9, 8.5, -4, 12, 15.5, -6.2, 19, 24, 27]

pub fn props(families: Int, light: Light) -> List<Prop> {
  time = light.time
  var all: List<Prop> = [
    Prop { kind: :lighthouse, at: vec2(0.1, 3.6), size: 2.8, color: terracotta, phase: time },
  ]
  for k, x in moorings {
    if k * 3 > families { break }
    all.push(Prop {
      kind: :rowboat,
      at: vec2(x, sea.level),
      size: 0.85,
      color: plaster_of(k * 3),
      phase: time * 1.3 + x,
    })
  }

  for k in 0..2 {
    x = modulo(time * (0.45 + F32(k) * 0.2) + 25 + F32(k) * 32, 110) - 30
    all.push(Prop {
      kind: :sailboat,
      at: vec2(x, sea.level),
      size: 2.4 - F32(k) * 0.4,
      color: woodwork_of(k + 1),
      phase: time + F32(k),
    })
  }

  all + List.filled_by(9, k => gull(k, light))
}

// The gulls go out to sea for the night.
fn gull(number: Int, light: Light) -> Prop {
  luck = random(number)
  turn = light.time * (0.1 + luck * 0.1) + F32(number) * 2.1
  at = vec2(4 + luck * 18 - light.night * 60, 8 + luck * 13)
    + vec2(sin(turn) * 9, sin(turn * 1.7) * 2.2)
  Prop { kind: :gull, at, size: 0.45, color: whitewash, phase: light.time * 5 + sin(turn * 5) * 5 }
}

pub fn Prop.quad(self) -> Quad { Quad.square(@at, @size * 1.05) }

pub fn Prop.color_at(self, place: Vec2, light: Light) -> Rgba {
  tilt = if @kind == :lighthouse { 0 } else { sin(@phase) * 0.05 }
  var brush = Brush.scaled((place - @at).rotate(direction(tilt)), @size, light)
  match @kind {
    :lighthouse => paint_lighthouse(edit brush, @color, @phase)
    :rowboat => paint_hull(edit brush, @color, 0.9)
    :sailboat => paint_sailboat(edit brush, @color)
    :gull => paint_gull(edit brush, @color, @phase)
  }

  brush.color
}

// The origin is at its lamp.
fn paint_lighthouse(edit brush: Brush, color: Rgb, phase: F32) {
  (at, light) = (brush.at, brush.light)
  radius = 0.085 - at.y * 0.07
  band = light.cover(stripes(at.y + 0.27, 0.32, 0.15))
  brush.paint(
    brush.box(-radius, -0.93, radius, -0.08),
    whitewash.mix(color, band),
    exposure: 0.8 + at.x * light.sun.x * 4,
  )
  brush.paint(brush.box(-0.13, -0.1, 0.13, -0.07), iron)
  brush.paint(brush.archway(0, -0.07, 0.17, 0.085), iron)
  brush.shine(
    max(brush.box(-0.07, -0.05, 0.07, 0.06), 0.005 - at.x.abs()),
    light.horizon.mix(lamplight * 2, light.night),
  )
  brush.glow(0, 0, 1, lamplight * (light.night * (0.25 + sin(phase).powi(8))))
}

fn paint_hull(edit brush: Brush, color: Rgb, half_length: F32) {
  at = brush.at / half_length
  gunwale = (at.y - 0.26 - at.x * at.x * 0.14) * half_length
  hull = max(gunwale, brush.disc(0, half_length * 0.6, half_length))
  brush.paint(hull, color)
  brush.paint(max(hull, -gunwale - half_length * 0.08), whitewash)
}

fn paint_sailboat(edit brush: Brush, color: Rgb) {
  at = brush.at
  yard = (at.y - 0.72 + at.x * 1.1) * 0.67
  sail = max(max(yard, 0.23 - at.y), -brush.disc(-1.75, 0.95, 1.5))
  brush.paint(max(sail, brush.box(-0.5, 0, 1, 1)), whitewash, exposure: 1.1 + yard * 1.2)
  brush.paint(
    min(brush.box(-0.01, 0, 0.01, 0.74), brush.line(vec2(0.47, 0.2), vec2(-0.25, 1), 0.008)),
    timber,
  )
  paint_hull(edit brush, color, 0.48)
}

fn paint_gull(edit brush: Brush, color: Rgb, phase: F32) {
  brush.at = vec2(brush.at.x.abs(), brush.at.y)
  elbow = vec2(0.42, 0.2 + sin(phase) * 0.18)
  brush.paint(brush.line(elbow, vec2(0.92, sin(phase - 0.7) * 0.45), 0.045), color * 0.6)
  brush.paint(min(brush.line(Vec2.zero(), elbow, 0.07), brush.disc(0, 0, 0.13)), color)
}
