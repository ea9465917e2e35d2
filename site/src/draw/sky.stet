// The sky, and the coast in the distance.
import shading { Rgb, Vec2, exp, floor, fract, rgb, saturate, sin, smoothstep, vec2, white }
import ./light { Light }
import ./patterns { billows, hash }

pub fn color_at(at: Vec2, light: Light) -> Rgb {
  clear = light.zenith.mix(light.horizon, exp(-max(at.y, 0) * 0.06))
  heavens = clear + sun(at, light) + (moon(at, light) + stars(at, light)) * light.night
  with_far_coast(with_clouds(heavens, at, light), at, light)
}

fn sun(at: Vec2, light: Light) -> Rgb {
  distance = (at - vec2(20, 0) - light.sun * vec2(28, 44)).length()
  glare = exp(-distance * 0.16) * (0.25 + light.dusk * 0.5) + light.cover(distance - 1.4) * 2
  rgb(1, 0.8 - light.dusk * 0.3, 0.5 - light.dusk * 0.33) * (glare * (1 - light.night))
}

fn moon(at: Vec2, light: Light) -> Rgb {
  offset = at - vec2(5 - light.sun.x * 8, 19)
  crescent = light.cover(max(offset.length() - 1.3, 1.15 - (offset - vec2(0.6, 0.3)).length()))
  rgb(0.9, 0.92, 1) * (crescent + exp(-offset.length() * 0.35) * 0.06)
}

fn stars(at: Vec2, light: Light) -> Rgb {
  luck = hash(at.map(floor))
  offset = at.map(fract) - vec2(fract(luck * 37), fract(luck * 91)) * 0.7 - 0.15
  twinkle = 0.7 + 0.3 * sin(light.time * 2 + luck * 400)
  white * (
    light.cover(offset.length() - 0.04) * saturate(luck * 5 - 4) * twinkle * smoothstep(3, 14, at.y)
  )
}

fn with_clouds(behind: Rgb, at: Vec2, light: Light) -> Rgb {
  drifted = vec2(at.x * 0.075 - light.time * 0.012, at.y * 0.24)
  thickness = billows(drifted) + (billows(drifted * vec2(9, 5)) - 0.5) * 0.07
  topside = saturate(0.6 + (thickness - billows(drifted + vec2(0, 0.16))) * 4)
  cloud = light.on(white, topside).mix(light.horizon, 0.3)
  behind.mix(cloud, smoothstep(0.61, 0.69, thickness) * smoothstep(5, 15, at.y) * 0.9)
}

// Three ridges, each nearer and less hazy than the last.
fn with_far_coast(behind: Rgb, at: Vec2, light: Light) -> Rgb {
  var color = behind
  for k in 0..3 {
    nearness = F32(k)
    rise = smoothstep(-22 + nearness * 9, 40, at.x) * (19 - nearness * 3) + 1.5 - nearness
    ridge = rise + (billows(vec2(at.x * 0.1, nearness * 5 + 1.5)) - 0.62) * 7
    haze = light.horizon.mix(light.zenith, 0.1 + smoothstep(-6, 1, at.y - ridge) * 0.2)
    land = haze.mix(light.on(rgb(0.1, 0.2, 0.24)), 0.15 + nearness * 0.17)
    color = color.mix(land, light.cover(at.y - ridge))
  }

  color
}
