// Randomness for shaders, which is always the same in the same place.
import shading { Vec2, floor, fract, noise, vec2, vec3 }

// A number from 0 to 1. It's all in floats, since a GPU is slow at 64-bit whole numbers.
pub fn hash(at: Vec2) -> F32 {
  seed = (vec3(at.x, at.y, at.x) * 0.1031).map(fract)
  mixed = seed + seed.dot(vec3(seed.y, seed.z, seed.x) + 33.33)
  fract((mixed.x + mixed.y) * mixed.z)
}

// Noise at three scales, from 0 to 1.
pub fn billows(at: Vec2) -> F32 {
  noise(at) * 0.57 + noise(at * 2.1 + 7.3) * 0.29 + noise(at * 4.6 + 2.9) * 0.14
}

// One stone of a crazy paving. `edge` is about how far the point is from its rim.
pub data Facet { center: Vec2, edge: F32, tone: F32 }

pub fn facet_at(at: Vec2) -> Facet {
  var nearest: F32 = 9, second: F32 = 9, center = at, tone: F32 = 0
  for k in 0..9 {
    cell = at.map(floor) + vec2(F32(k % 3) - 1, F32(k / 3) - 1)
    jitter = hash(cell)
    seed = cell + vec2(jitter, fract(jitter * 57))
    distance = (at - seed).length()
    second = min(second, max(distance, nearest))
    if distance < nearest {
      (nearest, center, tone) = (distance, seed, fract(jitter * 13))
    }
  }

  Facet { center, edge: second - nearest, tone }
}
