// The time of day. Everything is colored by the same light, which makes it look like one place.
import math { tau }
import shading { Rgb, Vec2, direction, rgb, smoothstep }

pub const day_seconds: F32 = 180
pub const lamplight = rgb(1.9, 1.0, 0.32)

// `sun` is a direction, which points below the horizon at night. `night`, `dusk` and `noon` run
// from 0 to 1. `pixel` is the size of one in squares, which shaders need to smooth their edges.
pub data Light {
  time: F32,
  pixel: F32,
  sun: Vec2,
  night: F32,
  dusk: F32,
  noon: F32,
  direct: Rgb,
  ambient: Rgb,
  zenith: Rgb,
  horizon: Rgb,
}

// The sun rises behind the hill and sets in the sea. It's summer, so the night is short.
pub fn Light.new(time: F32, pixel: F32 = 0.05) -> Light {
  orbit = direction(time / day_seconds * tau + 0.7)
  sun = Vec2 { x: orbit.x, y: (orbit.y + 0.5) / 1.5 }
  (day, night) = (smoothstep(0.05, 0.5, sun.y), smoothstep(0.04, -0.18, sun.y))
  Light {
    time,
    pixel,
    sun,
    night,
    dusk: (1 - day) * (1 - night),
    noon: smoothstep(0.975, 0.992, orbit.y),
    direct: rgb(0.85, 0.42, 0.16).mix(rgb(0.66, 0.59, 0.45), day).mix(rgb(0.05, 0.07, 0.12), night),
    ambient: rgb(0.3, 0.24, 0.36)
      .mix(rgb(0.42, 0.46, 0.56), day)
      .mix(rgb(0.045, 0.055, 0.13), night),
    zenith: rgb(0.12, 0.15, 0.42)
      .mix(rgb(0.09, 0.33, 0.78), day)
      .mix(rgb(0.004, 0.008, 0.035), night),
    horizon: rgb(1.05, 0.48, 0.24)
      .mix(rgb(0.68, 0.84, 0.92), day)
      .mix(rgb(0.03, 0.045, 0.12), night),
  }
}

// How a surface looks when this share of the direct light reaches it.
pub fn Light.on(self, color: Rgb, exposure: F32 = 1) -> Rgb {
  color * (@ambient + @direct * exposure)
}

// How much of a pixel a shape covers, given the distance to its edge, which is negative inside.
pub fn Light.cover(self, distance: F32) -> F32 { smoothstep(@pixel * 0.7, -@pixel * 0.7, distance) }
