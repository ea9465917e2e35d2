// The sea, which is drawn last since it reflects everything else.
import graphics { Texture }
import shading { Camera2d, Rgb, Vec2, exp, noise, rgb, smoothstep, vec2, white }
import ./light { Light }

pub const level: F32 = 0.2

// `scene` is a picture of all that `view` shows above the water.
pub fn color_at(at: Vec2, scene: Texture, view: Camera2d, light: Light) -> Rgb {
  depth = max(level - at.y, 0)

  // Waves lower in the picture are nearer, so they're larger.
  surface = vec2(at.x * 0.7, (depth + 0.3).sqrt() * 13)
  swell = noise(surface + vec2(0.3, -0.7) * light.time)
  chop = noise(surface * vec2(2.3, 1.7) - vec2(0.5, 0.4) * light.time)
  wobble = vec2(swell - 0.5, (chop - 0.5) * 0.6) * min(0.15 + depth * 0.4, 1.4)

  // The reflection is squeezed, so that the narrow strip of water has room for the houses.
  mirrored = vec2(at.x + wobble.x, level + max(depth * (1 + min(depth, 6) * 0.3) + wobble.y, 0.05))
  reflection = scene.sample((mirrored - view.top_left) / view.size).rgb()
  water = light.on(rgb(0.004, 0.09, 0.22).mix(rgb(0.01, 0.36, 0.38), exp(-depth * 0.35)))
  glints = smoothstep(0.6, 0.68, swell * chop) * 0.22
  foam = smoothstep(0.05 + chop * 0.12, 0, depth) * smoothstep(-1, 0, at.x) * 0.6
  water.mix(reflection, 0.16 + light.night * 0.3 + light.dusk * 0.25 + exp(-depth * 0.6) * 0.3)
    + light.on(white) * (glints + foam)
}
