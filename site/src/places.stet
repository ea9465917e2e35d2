// A *point* is in the window's pixels, a *place* is anywhere in the world, and a *spot* is one of
// its squares. The camera turns points into places, and this turns places into spots.
import shading { Vec2, floor, vec2 }
import ./rules/grid { Spot }

pub fn spot_at(place: Vec2) -> Spot {
  Spot { x: floor(place.x).to_int_clamped(-999, 999), y: floor(place.y).to_int_clamped(-999, 999) }
}

pub fn middle_of(spot: Spot) -> Vec2 { vec2(F32(spot.x), F32(spot.y)) + 0.5 }
