// The quarry, on an islet at the harbor's mouth, and the stone on its way from there to the masons.
import math { pi }
import shading { Quad, Rgba, Vec2, floor, fract, noise, rgb, sin, smoothstep, vec2 }
import ../picture { delivery_seconds }
import ../rules/pieces { stone_in }
import ../world { World }
import ./brush { Brush, stripes }
import ./colors { iron, stone, timber, whitewash }
import ./hill
import ./light { Light, lamplight }
import ./patterns { hash }

// The middle of the quarry's floor. It's seaward of the quay, where no slope or town can reach, and
// higher than the masts that pass.
const middle = vec2(-4.3, 2.8)

// The stack's lowest course has this many slabs, and each course has one fewer than the one below.
const widest_course: F32 = 14
const stone_per_slab: F32 = 14
const slab_size = vec2(0.33, 0.3)

pub fn quad() -> Quad { Quad.rectangle(middle + vec2(-1.3, 1.4), vec2(12, 8.4), 0) }

pub fn color_at(place: Vec2, stone_left: F32, light: Light) -> Rgba {
  var brush = Brush { at: place - middle, light }
  paint_islet(edit brush, place)
  paint_cutting(edit brush)
  paint_crane(edit brush)
  paint_stack(edit brush, stone_left / stone_per_slab)
  brush.paint(
    brush.box(-2.9, -0.22, 3.15, 0),
    stone * (0.4 + noise(place * vec2(2, 6)) * 0.2),
    exposure: 1 + brush.at.y * 3,
  )
  brush.shine(brush.disc(2.85, 3.75, 0.14), lamplight, opacity: light.night)
  brush.glow(2.85, 3.75, 1.7, lamplight * (light.night * 0.3))
  brush.color
}

// A crag of the hill's own rock, with turf on top and a sheer side toward the harbor.
fn paint_islet(edit brush: Brush, place: Vec2) {
  (at, light) = (brush.at, brush.light)
  rough = noise(place * 0.9) * 0.7 + noise(place * 3) * 0.2
  depth = 4.2 - (at.x + 0.7).powi(2) * 0.22 + rough - at.y
  edge = max(-depth * 0.6, at.x - 2.6 + at.y * 0.12 - rough * 0.4)
  if edge > light.pixel { return }

  wetness = smoothstep(0.7, 0.35, place.y)
  brush.shine(edge, hill.bare_rock(place, light) * (1 - wetness * 0.6))
  brush.paint(max(edge, depth - at.y * 0.07 - rough * 0.2), hill.grass)
}

// The rock has been sawn back in great blocks, each to its own depth.
fn paint_cutting(edit brush: Brush) {
  bench = floor(brush.at.y / 0.6)
  on_grid = vec2(brush.at.x / 0.9 + hash(vec2(bench, 3)), brush.at.y / 0.6)
  (block, within) = (on_grid.map(floor), on_grid.map(fract))
  depth = hash(block + 40)
  if bench < 0 or (block / vec2(2.7, 5.2)).length() > 1 + depth * 0.15 { return }

  sawn = rgb(0.36, 0.3, 0.24) * (1 - depth * 0.3 + noise(brush.at * vec2(1, 9)) * 0.12)
  brush.paint(-1, sawn, exposure: smoothstep(1.02, 0.95, within.y + depth * 0.4))
  brush.shade(brush.light.cover(within.x * 0.9 - 0.03) * 0.3)
}

fn paint_stack(edit brush: Brush, slabs: F32) {
  course = floor(brush.at.y / slab_size.y)
  in_course = widest_course - course
  along = brush.at.x / slab_size.x + in_course / 2
  below = course * (widest_course + in_course + 1) / 2
  if course < 0 or along < 0 or along >= in_course or below + floor(along) >= slabs { return }

  joints = min(stripes(along, 1, 0.06) * slab_size.x, stripes(brush.at.y, slab_size.y, 0.03))
  brush.paint(-1, stone.mix(whitewash, 0.3 + hash(vec2(floor(along), course)) * 0.7))
  brush.shade(brush.light.cover(joints) * 0.55)
}

fn paint_crane(edit brush: Brush) {
  (foot, top) = (vec2(2.85, 0), vec2(2.85, 3.6))
  tip = vec2(1.5 + sin(brush.light.time * 0.4) * 0.3, 4.9)
  brush.paint(min(brush.line(top, tip, 0.012), brush.line(tip, tip - vec2(0, 1.1), 0.012)), iron)
  brush.paint(brush.disc(tip.x, tip.y - 1.1, 0.09), iron)
  brush.paint(min(brush.line(foot, top, 0.09), brush.line(foot + vec2(0, 0.8), tip, 0.06)), timber)
}

// Each newly built piece's blocks fly to it in a string, one for each unit of stone.
pub fn blocks_in_flight(world: World) -> List<Quad> {
  var blocks = List<Quad>()
  for spot, piece in world.growth.town.layout.pieces {
    age = world.age_of(spot)
    if age > 1 { continue }
    goal = vec2(F32(spot.x), F32(spot.y)) + 0.5
    for k in 0..stone_in(piece) {
      progress = 1 + (age - F32(k) * 0.07) / delivery_seconds
      if not (0 < progress < 1) { continue }
      eased = smoothstep(0, 1, progress)
      at = (middle + vec2(0, 1)).mix(goal, eased) + vec2(0, sin(eased * pi) * 6)
      blocks.push(Quad.rectangle(at, vec2(0.36, 0.26), (1 - eased) * 7))
    }
  }

  blocks
}

pub fn block_color(uv: Vec2, light: Light) -> Rgba {
  rim = max((uv.x - 0.5).abs(), (uv.y - 0.5).abs())
  (light.on(whitewash, uv.y + 0.3) + stone * 0.15).with_alpha(smoothstep(0.5, 0.42, rim))
}
