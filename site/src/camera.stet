// Which part of the world the window shows. The world is measured in squares, with y running up.
import shading { Camera2d, Vec2, vec2 }
import ./rules/grid { columns, rows }

// A part of the world, by its lower left and upper right corners.
pub data Region { low: Vec2, high: Vec2 }

pub const whole_hill = Region { low: vec2(-7, -5), high: vec2(F32(columns) + 1, F32(rows)) }

// `window` is in the page's pixels, and `scale` is how many of them one square takes.
pub type Camera { window: Vec2 = vec2(1, 1), center: Vec2 = Vec2.zero(), scale: F32 = 1 }

pub fn Camera.new() -> Camera { Camera {} }

pub fn Camera.resize(edit self, window: Vec2) {
  if window == @window { return }
  @window = window
  (@center, @scale) = @framing(whole_hill)
}

// A window that's taller than the region shows more sky than sea.
fn Camera.framing(self, region: Region) -> (Vec2, F32) {
  size = region.high - region.low
  scale = min(@window.x / size.x, @window.y / size.y)
  spare = @window / scale - size
  (region.low.mix(region.high, 0.5) + spare * vec2(-0.3, 0.1), scale)
}

pub fn Camera.view(self) -> Camera2d {
  size = @window * vec2(1, -1) / @scale
  Camera2d { top_left: @center - size / 2, size }
}

// The place in the world that's under a point of the window.
pub fn Camera.place_under(self, point: Vec2) -> Vec2 {
  @view().top_left + point / @window * @view().size
}
