// The rock that the viewer drew, and the wooded hillside behind it.
import gpu
import shading { Rgb, Vec2, floor, fract, mix, noise, rgb, saturate, sin, smoothstep, vec2 }
import ../rules/grid { columns, quay_columns }
import ../rules/slope { Slope }
import ./light { Light }
import ./patterns { billows, facet_at, hash }

const limestone = rgb(0.48, 0.37, 0.25)
pub const grass = rgb(0.22, 0.33, 0.06)

// `smoothed` is the average height of the columns around this one.
pub data Column { height: F32, smoothed: F32 }

pub fn profile_of(slope: Slope) -> gpu.Buffer<Column> {
  gpu.Buffer.of(List.filled_by(columns, x => {
    around = List.filled_by(7, k => Int(slope.height(x + k - 3)))
    Column { height: F32(slope.height(x)), smoothed: F32(around.sum()) / 7 }
  }))
}

fn column_at(profile: [Column], x: F32) -> Column {
  profile[floor(x).to_int_clamped(0, columns - 1)]
}

fn smooth_height(profile: [Column], x: F32) -> F32 {
  mix(column_at(profile, x - 0.5).smoothed, column_at(profile, x + 0.5).smoothed, fract(x - 0.5))
}

fn treeline(profile: [Column], x: F32) -> F32 {
  smooth_height(profile, x) + smoothstep(0, 22, x) * (9.5 + sin(x * 0.3) * 1.2) - 2.2
}

// There's a tree in each square, which can reach into its neighbors. Lower ones are in front.
pub fn with_woods(behind: Rgb, at: Vec2, profile: [Column], light: Light) -> Rgb {
  above = at.y - treeline(profile, at.x)
  if above > 6 { return behind }
  haze = light.horizon.mix(light.zenith, 0.4)
  rustle = noise(at * 7) * 0.1
  var color =
    behind.mix(light.on(rgb(0.04, 0.1, 0.05), 0).mix(haze, 0.08), light.cover(above + 1.2))
  for k in 0..9 {
    square = at.map(floor) + vec2(F32(k % 3) - 1, 1 - F32(k / 3))
    luck = hash(square)
    center = square + vec2(fract(luck * 31), fract(luck * 77))
    if center.y > treeline(profile, center.x) { continue }
    is_cypress = luck < 0.13
    offset = (at - center)
      / (if is_cypress { vec2(0.27 - (at.y - center.y) * 0.1, 0.95) } else { vec2(0.78, 0.62) })
    leaves = rgb(0.03, 0.1, 0.05).mix(rgb(0.17, 0.27, 0.07), luck)
    lit = light.on(
      leaves,
      saturate(0.3 + offset.y * 0.7 + offset.x * light.sun.x * 0.3 + rustle * 3),
    )
    color = color.mix(lit.mix(haze, 0.08), light.cover((offset.length() - 0.92 - rustle) * 0.5))
  }

  color
}

pub fn with_rock(behind: Rgb, at: Vec2, profile: [Column], light: Light) -> Rgb {
  depth = column_at(profile, at.x).height - at.y
  if depth < -light.pixel or at.x < -0.5 { return behind }
  face = if at.x < F32(quay_columns) + 1 {
    light.on(quay(at, light))
  } else {
    with_scrub(crags(at, smooth_height(profile, at.x), light), at, light)
  }

  fringe = 0.1 + noise(vec2(at.x * 5, floor(at.y))) * 0.25
  turf = light.cover(depth - fringe) * smoothstep(6, 7, at.x)
  wetness = smoothstep(0.6, 0.35, at.y - noise(vec2(at.x * 2, 0)) * 0.2)
  color = face.mix(light.on(grass * (1.3 - depth * 2)), turf) * (1 - wetness * 0.6)
  behind.mix(color, light.cover(-depth))
}

// The same rock with no vines on it.
pub fn bare_rock(at: Vec2, light: Light) -> Rgb { with_scrub(crags(at, 0, light), at, light) }

fn quay(at: Vec2, light: Light) -> Rgb {
  course = at.y * 4
  along = at.x * 1.6 + floor(course) * 0.5
  joint = light.cover(min(fract(along) / 1.6, fract(course) / 4) - 0.015)
  rgb(0.62, 0.56, 0.46) * (0.8 + hash(vec2(floor(along), floor(course))) * 0.3 - joint * 0.3)
}

// Tall slabs of limestone, with terraced vineyards wherever the ground allows.
fn crags(at: Vec2, skyline: F32, light: Light) -> Rgb {
  warped = vec2(at.x * 0.7 + at.y * 0.08, at.y * 0.4) + noise(at * 1.3) * 0.22
  slab = facet_at(warped)
  offset = warped - slab.center
  strata = noise(vec2(at.x * 0.25, at.y * 3.2 - at.x * 0.5))
  stone = limestone.mix(rgb(0.25, 0.23, 0.24), noise(at * 0.13))
    * (0.82 + strata * 0.2 + slab.tone * 0.15)
  relief = 0.25
    + slab.tone * 0.45
    + offset.y * 0.6
    + smoothstep(-0.02, 0.02, offset.x + offset.y * 0.2) * light.sun.x * 0.25
  rock = light.on(stone, saturate(relief)) * (0.72 + 0.28 * smoothstep(0, 0.06, slab.edge))

  // Whole slabs are given over to vines, so a vineyard ends at a crack. The town keeps its bare
  // rock.
  middle = slab.center.y / 0.4
  fertility = noise(slab.center * vec2(0.16, 0.45) + 3) * smoothstep(2, 4, middle)
    * smoothstep(3, 5, skyline - middle)
  if fertility < 0.36 { rock } else { vineyard(at, light) * 0.8 }
}

fn with_scrub(behind: Rgb, at: Vec2, light: Light) -> Rgb {
  thickness = billows(at * 0.55)
  topside = saturate(noise(at * 4) + (thickness - billows(at * 0.55 + vec2(0, 0.2))) * 6)
  behind.mix(
    light.on(rgb(0.09, 0.17, 0.05), topside),
    smoothstep(0.675, 0.69, thickness + noise(at * 6) * 0.07),
  )
}

fn vineyard(at: Vec2, light: Light) -> Rgb {
  contour = at.y + noise(vec2(at.x * 0.18, at.y * 0.1)) * 1.1
  (row, rise) = (floor(contour), fract(contour))
  along = at.x * 1.7 + row * 0.37
  bush = vec2((fract(along) - 0.5) / 1.7, rise - 0.56)
  vigor = hash(vec2(floor(along), row))
  wall = light.on(limestone * (0.55 + noise(at * vec2(5, 11)) * 0.4), 0.2 + rise * 1.5)
  ground = light.on(grass * 0.75, 1.2 - rise).mix(wall, light.cover((rise - 0.17).abs() - 0.16))
  vine =
    light.on(rgb(0.1, 0.25, 0.04).mix(rgb(0.33, 0.42, 0.07), vigor), saturate(0.6 + bush.y * 2.5))
  ground.mix(vine, light.cover(bush.length() - 0.19 - vigor * 0.06 - noise(at * 9) * 0.07))
}
