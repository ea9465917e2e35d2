// Which part of the world the window shows. The world is measured in squares, with y running up.
import shading { Camera2d, Vec2, exp, vec2 }
import ./draw/masonry { rooftop }
import ./draw/rooms { balcony_overhang, trim_overhang }
import ./draw/works { paving_overhang, spire_top }
import ./places { middle_of }
import ./rules/grid { Spot, columns, rows }
import ./rules/pieces { Outlook, Piece, Room }

part camera/following

// A part of the world, by its lower left and upper right corners.
pub data Region { low: Vec2, high: Vec2 }

// There's a square to spare at the top, since a roof is drawn above its room.
pub const whole_hill = Region { low: vec2(-7, -5), high: vec2(F32(columns) + 1, F32(rows) + 1) }

// Zoomed right in, this many squares fit across the window's shorter side.
const fewest_squares: F32 = 6

// `window` is in the page's pixels, and `scale` is how many of them one square takes. The camera
// follows the town until it `is_held` by the viewer. Till then it shows the `framed` region, which
// glides after the town whatever the window's size. `moves` counts those that the viewer has made.
// The title panel covers the window from its top left corner to the point `panel`.
pub type Camera {
  window: Vec2 = vec2(1, 1),
  pub panel: Vec2 = Vec2.zero(),
  center: Vec2 = Vec2.zero(),
  scale: F32 = 1,
  framed: Region = whole_hill,
  is_held: Bool = false,
  pub readonly moves: Int = 0,
}

pub fn Camera.new() -> Camera { Camera {} }

pub fn Camera.resize(edit self, window: Vec2) {
  if window == @window { return }
  @window = window
  if not @is_held {
    (@center, @scale) = @framing(@framed)
    return
  }

  @zoom_to(@scale, least: @smallest_scale())
  if @scale == @smallest_scale() { @keep_to_hill() }
}

fn Camera.smallest_scale(self) -> F32 { @framing(whole_hill).1 }

// Comes as near to that scale as the limits allow.
fn Camera.zoom_to(edit self, scale: F32, least: F32) {
  @scale = max(min(scale, min(@window.x, @window.y) / fewest_squares), least)
}

// A window that's taller than the region shows more sky than sea.
fn Camera.framing(self, region: Region) -> (Vec2, F32) {
  size = region.high - region.low
  scale = min(@window.x / size.x, @window.y / size.y)
  spare = @window / scale - size
  (region.low.mix(region.high, 0.5) + spare * vec2(-0.3, 0.22), scale)
}

pub fn Camera.view(self) -> Camera2d {
  size = @window * vec2(1, -1) / @scale
  Camera2d { top_left: @center - size / 2, size }
}

// The place in the world that's under a point of the window.
pub fn Camera.place_under(self, point: Vec2) -> Vec2 {
  @view().top_left + point / @window * @view().size
}

pub fn Camera.point_over(self, place: Vec2) -> Vec2 {
  (place - @view().top_left) / @view().size * @window
}

// Moves what was under `from` to `to`, and enlarges it. The hill can't be lost from sight.
pub fn Camera.drag(edit self, from: Vec2, to: Vec2, zoom: F32) {
  grabbed = @place_under(from)

  // To clear the panel, the camera may have gone further out than the viewer can.
  @zoom_to(@scale * zoom, least: min(@scale, @smallest_scale()))
  @center += grabbed - @place_under(to)
  @keep_to_hill()
  @is_held = true
  @moves += 1
}

// Zoomed right out, the view has all of the hill. It may leave out more as it's zoomed in, so that
// zooming out slides it back without a jump. Its middle is always over the hill.
fn Camera.keep_to_hill(edit self) {
  may_leave_out = (whole_hill.high - whole_hill.low) * max(@scale / @smallest_scale() - 1, 0)
  reach = @window / @scale / 2 + may_leave_out
  @center = @center.max(whole_hill.high - reach).min(whole_hill.low + reach)
  @center = @center.max(Vec2.zero()).min(whole_hill.high)
}

pub fn Camera.zoom_at(edit self, place: Vec2, zoom: F32) {
  point = @point_over(place)
  @drag(point, point, zoom)
}

// Centers the view on a place, unless that's in the window already.
pub fn Camera.bring_into_view(edit self, place: Vec2) {
  point = @point_over(place)
  if not (0 < point.x < @window.x and 0 < point.y < @window.y) { @drag(point, @window / 2, 1) }
}

// The glide back to the town begins from what's in the window.
pub fn Camera.release(edit self) {
  if not @is_held { return }
  half = @window / @scale / 2
  @framed = Region { low: @center - half, high: @center + half }
  @is_held = false
  @moves += 1
}
