// The camera follows a spire up, which slides its tower from under a viewer who's tapping again.
// This remembers where those taps were, so that the next one still goes to the tower.
import shading { Vec2 }
import ./camera { Camera }
import ./rules/grid { Spot }
import ./rules/town { Town }

// A tap repeats another if it comes this soon after, and within this many pixels.
const repeat_seconds = 2.0
const repeat_pixels: F32 = 9

// A tap that raised the tower in this column, or that repeated one which did. It counts only until
// the viewer next moves the camera.
data TowerTap { point: Vec2, column: Int, at: F64, camera_moves: Int }

pub type Repeats { taps: List<TowerTap> = [] }

pub fn Repeats.new() -> Repeats { Repeats {} }

pub fn Repeats.remember(edit self, point: Vec2, storey: Spot, camera: Camera, now: F64) {
  @taps.push(TowerTap { point, column: storey.x, at: now, camera_moves: camera.moves })
}

// The viewer has made another choice.
pub fn Repeats.forget_all(edit self) { @taps = [] }

// A tap is dated by the frame before it, so it's kept for one frame more.
pub fn Repeats.forget_old(edit self, last_frame: F64) {
  @taps.retain(tap => last_frame - tap.at <= repeat_seconds)
}

// The gateway of the tower that a tap at this point would go to, if it would be a repeat.
pub fn Repeats.tower_for(self, point: Vec2, camera: Camera, promised: Town) -> Spot? {
  in_this_view = @taps.filter(tap => tap.camera_moves == camera.moves)
  nearest = try in_this_view.min_by(tap => (tap.point - point).length())
  if (nearest.point - point).length() > repeat_pixels { return none }
  pieces = promised.layout.pieces
  pieces.keys().first_where(spot => spot.x == nearest.column and pieces.get(spot) == some(:gateway))
}
