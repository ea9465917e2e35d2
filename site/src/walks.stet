// The law deals in squares. This works out where the stairs and the feet are within them.
import shading { Vec2, vec2 }
import ./rules/grid { Side, Spot }
import ./rules/layout { Layout }
import ./rules/town { Town }

// The side at which a flight's top is. The lowest leans on the hill, and those above it zigzag.
pub fn rises_toward(layout: Layout, stair: Spot) -> Side {
  if layout.pieces.get(stair.below()) is some(:stair) {
    return rises_toward(layout, stair.below()).opposite()
  }

  if layout.slope.is_rock(stair.beside(:left)) { :left } else { :right }
}

// The line that feet follow along a route, in the same order.
fn footsteps(layout: Layout, route: [Spot]) -> List<Vec2> {
  var points = List<Vec2>()
  for k, spot in route {
    next = route.get(k + 1) else spot
    if next.y == spot.y {
      if k == 0 or route[k - 1].y == spot.y { points.push(on_floor(spot, 0)) }
      continue
    }

    stair = if next.y < spot.y { next } else { spot }
    lean = F32(rises_toward(layout, stair).step) * 0.42
    (foot, head) = (on_floor(stair, -lean), on_floor(stair.above(), lean))
    points += if next.y < spot.y { [head, foot] } else { [foot, head] }
  }

  points
}

fn on_floor(spot: Spot, off_center: F32) -> Vec2 {
  vec2(F32(spot.x) + 0.5 + off_center, F32(spot.y))
}

pub fn length_of(line: [Vec2]) -> F32 {
  var length: F32 = 0
  for k in 1..line.size { length += (line[k] - line[k - 1]).length() }
  length
}

// The point that's this far along a line, or none if the line is shorter than that.
pub fn point_along(line: [Vec2], distance: F32) -> Vec2? {
  var left = distance
  for k in 1..line.size {
    length = (line[k] - line[k - 1]).length()
    if left < length { return line[k - 1].mix(line[k], left / length) }
    left -= length
  }

  none
}

// The walk down to the harbor from a room's door, or from a work.
pub fn to_harbor(town: Town, holder: Spot) -> List<Vec2>? {
  along(town, holder, try town.routes.get(holder))
}

fn along(town: Town, start: Spot, route: [Spot]) -> List<Vec2> {
  off_center = F32(town.layout.pieces.get(start)?.door()?.step else 0) * 0.27
  [on_floor(start, off_center)] + footsteps(town.layout, route)
}

// The walk from a room's door to a work. It follows the door's route until that meets the work's.
pub fn from_door_to(town: Town, room: Spot, work: Spot) -> List<Vec2>? {
  (down, up) = (try town.routes.get(room), (try town.routes.get(work)).reversed())
  leaves = try down.find_where(spot => up.has(spot))
  along(town, room, down[..leaves] + up[try up.find(down[leaves])..])
}
