// Everything that changes with time or at a touch. It holds nothing of the GPU's, so it outlives
// one.
import shading { Vec2, floor, mix, round }
import ./camera { Camera }
import ./planning/growth { Growth }
import ./rules/grid { Spot }
import ./rules/slope { Slope }

pub type World {
  pub readonly growth: Growth,
  pub camera: Camera = Camera(),
  seed: Int,
  time: F64 = 0,
}

pub fn World.new(slope: Slope, seed: Int) -> World { World { growth: Growth(slope, seed), seed } }

pub fn World.clock(self) -> F32 { F32(@time) }

pub fn spot_at(place: Vec2) -> Spot {
  Spot { x: floor(place.x).to_int_clamped(-999, 999), y: floor(place.y).to_int_clamped(-999, 999) }
}

// Makes the ground follow a stroke. The hill can't be changed once people live on it.
pub fn World.sculpt(edit self, from: Vec2, to: Vec2) {
  if @growth.is_founded() { return }
  var slope = @growth.town.layout.slope
  (start, end) = (spot_at(from).x, spot_at(to).x)
  for column in min(start, end)..=max(start, end) {
    progress = if start == end { 1 } else { F32(column - start) / F32(end - start) }
    slope.set_height(column, round(mix(from.y, to.y, progress)).to_int_clamped())
  }

  @growth = Growth(slope, @seed)
}

pub fn World.step(edit self, seconds: F32) { @time += seconds }
