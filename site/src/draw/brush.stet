// A small paintbox for shaders. A shape is the distance from the pixel to its edge, which is
// negative inside, so `min` joins two shapes and `max` keeps their overlap.
import shading { Rgb, Rgba, Vec2, fract, rgba, saturate, transparent, vec2 }
import ./light { Light }

// `at` is the pixel's place on the thing that's being painted. `color` is premultiplied.
pub data Brush { at: Vec2, light: Light, color: Rgba = transparent }

// A brush for which one unit is `size` squares.
pub fn Brush.scaled(offset: Vec2, size: F32, light: Light) -> Brush {
  Brush { at: offset / size, light: Light { ..light, pixel: light.pixel / size } }
}

pub fn Brush.paint(edit self, shape: F32, color: Rgb, exposure: F32 = 1) {
  @shine(shape, @light.on(color, exposure))
}

// Paints a color that doesn't depend on the daylight.
pub fn Brush.shine(edit self, shape: F32, color: Rgb, opacity: F32 = 1) {
  @color = @color.mix(color.opaque(), @light.cover(shape) * opacity)
}

// Darkens what's been painted, and turns it a little blue as the sky does a shadow.
pub fn Brush.shade(edit self, amount: F32) {
  @color = @color * rgba(1 - amount, 1 - amount, 1 - amount * 0.8, 1)
}

// Adds a halo, which hides nothing.
pub fn Brush.glow(edit self, x: F32, y: F32, radius: F32, color: Rgb) {
  nearness = saturate(1 - (@at - vec2(x, y)).length() / radius)
  @color += (color * nearness.powi(3)).with_alpha(0)
}

pub fn Brush.box(self, left: F32, bottom: F32, right: F32, top: F32) -> F32 {
  max(max(left - @at.x, @at.x - right), max(bottom - @at.y, @at.y - top))
}

pub fn Brush.disc(self, x: F32, y: F32, radius: F32) -> F32 { (@at - vec2(x, y)).length() - radius }

pub fn Brush.line(self, from: Vec2, to: Vec2, radius: F32) -> F32 {
  along = saturate((@at - from).dot(to - from) / (to - from).length_squared())
  (@at - from.mix(to, along)).length() - radius
}

// A box with a round top, whose middle is at x.
pub fn Brush.archway(self, x: F32, bottom: F32, top: F32, radius: F32) -> F32 {
  max(vec2(@at.x - x, max(@at.y - top + radius, 0)).length() - radius, bottom - @at.y)
}

// Bands that repeat along a coordinate, with one centered at zero.
pub fn stripes(along: F32, spacing: F32, width: F32) -> F32 {
  (fract(along / spacing + 0.5) - 0.5).abs() * spacing - width / 2
}
