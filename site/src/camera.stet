// Which part of the world the window shows. The world is measured in squares, with y running up.
import shading { Camera2d, Vec2, exp, vec2 }
import ./rules/grid { Spot, columns, rows }

// A part of the world, by its lower left and upper right corners.
pub data Region { low: Vec2, high: Vec2 }

// There's a square to spare at the top, since a roof is drawn above its room.
pub const whole_hill = Region { low: vec2(-7, -5), high: vec2(F32(columns) + 1, F32(rows) + 1) }

// As much of the hill as it takes to show the quarry, the harbor and these spots, with room to
// spare.
pub fn around(spots: [Spot]) -> Region {
  var share: F32 = 0.5
  for spot in spots {
    needed = vec2(F32(spot.x + 6), F32(spot.y + 4)) / whole_hill.high
    share = min(max(share, max(needed.x, needed.y)), 1)
  }

  share_of_hill(share)
}

// A share that's over 1 has all of the hill, and more of the sea and the sky.
fn share_of_hill(share: F32) -> Region {
  more_sea = (whole_hill.high.x - whole_hill.low.x) * max(share - 1, 0)
  Region {
    low: whole_hill.low * vec2(1, share) - vec2(more_sea, 0),
    high: whole_hill.high * vec2(min(share, 1), share),
  }
}

// Where the camera has to stand back from the panel, it leaves this many pixels to spare.
const panel_margin: F32 = 8

// A window that needs more than this is nearly all panel.
const largest_share: F32 = 10

// Zoomed right in, this many squares fit across the window's shorter side.
const fewest_squares: F32 = 6

// `window` is in the page's pixels, and `scale` is how many of them one square takes. The camera
// follows the town until it `is_held` by the viewer. Till then it shows the `framed` region, which
// glides after the town whatever the window's size. `moves` counts those that the viewer has made.
// The title panel covers the window from its top left corner to the point `panel`.
pub type Camera {
  window: Vec2 = vec2(1, 1),
  pub panel: Vec2 = Vec2.zero(),
  center: Vec2 = Vec2.zero(),
  scale: F32 = 1,
  framed: Region = whole_hill,
  is_held: Bool = false,
  pub readonly moves: Int = 0,
}

pub fn Camera.new() -> Camera { Camera {} }

pub fn Camera.resize(edit self, window: Vec2) {
  if window == @window { return }
  @window = window
  if not @is_held {
    (@center, @scale) = @framing(@framed)
    return
  }

  @zoom_to(@scale, least: @smallest_scale())
  if @scale == @smallest_scale() { @keep_to_hill() }
}

fn Camera.smallest_scale(self) -> F32 { @framing(whole_hill).1 }

// Comes as near to that scale as the limits allow.
fn Camera.zoom_to(edit self, scale: F32, least: F32) {
  @scale = max(min(scale, min(@window.x, @window.y) / fewest_squares), least)
}

// A window that's taller than the region shows more sky than sea.
fn Camera.framing(self, region: Region) -> (Vec2, F32) {
  size = region.high - region.low
  scale = min(@window.x / size.x, @window.y / size.y)
  spare = @window / scale - size
  (region.low.mix(region.high, 0.5) + spare * vec2(-0.3, 0.22), scale)
}

pub fn Camera.view(self) -> Camera2d {
  size = @window * vec2(1, -1) / @scale
  Camera2d { top_left: @center - size / 2, size }
}

// The place in the world that's under a point of the window.
pub fn Camera.place_under(self, point: Vec2) -> Vec2 {
  @view().top_left + point / @window * @view().size
}

pub fn Camera.point_over(self, place: Vec2) -> Vec2 {
  (place - @view().top_left) / @view().size * @window
}

// The region that's around the town, or a larger one if the panel would cover any of these upper
// left corners of its pieces.
pub fn Camera.clear_of_panel(self, town: Region, corners: [Vec2]) -> Region {
  if not @panel_covers(corners, town, margin: 0) { return town }
  var share = town.high.y / whole_hill.high.y
  while share < largest_share {
    share *= 1.02
    region = share_of_hill(share)
    if not @panel_covers(corners, region, margin: panel_margin) { return region }
  }

  town
}

fn Camera.panel_covers(self, corners: [Vec2], region: Region, margin: F32) -> Bool {
  (center, scale) = @framing(region)
  edge = Camera { ..self, center, scale }.place_under(@panel + margin)
  corners.any(corner => corner.x < edge.x and corner.y > edge.y)
}

pub fn Camera.has_risen_to(self, place: Vec2) -> Bool {
  place.x <= @framed.high.x and place.y <= @framed.high.y
}

pub fn Camera.glide_toward(edit self, region: Region, seconds: F32) {
  if @is_held { return }
  progress = 1 - exp(-seconds * 0.7)
  @framed = Region {
    low: @framed.low.mix(region.low, progress),
    high: @framed.high.mix(region.high, progress),
  }

  (@center, @scale) = @framing(@framed)
}

// Moves what was under `from` to `to`, and enlarges it. The hill can't be lost from sight.
pub fn Camera.drag(edit self, from: Vec2, to: Vec2, zoom: F32) {
  grabbed = @place_under(from)

  // To clear the panel, the camera may have gone further out than the viewer can.
  @zoom_to(@scale * zoom, least: min(@scale, @smallest_scale()))
  @center += grabbed - @place_under(to)
  @keep_to_hill()
  @is_held = true
  @moves += 1
}

// Zoomed right out, the view has all of the hill. It may leave out more as it's zoomed in, so that
// zooming out slides it back without a jump. Its middle is always over the hill.
fn Camera.keep_to_hill(edit self) {
  may_leave_out = (whole_hill.high - whole_hill.low) * max(@scale / @smallest_scale() - 1, 0)
  reach = @window / @scale / 2 + may_leave_out
  @center = @center.max(whole_hill.high - reach).min(whole_hill.low + reach)
  @center = @center.max(Vec2.zero()).min(whole_hill.high)
}

pub fn Camera.zoom_at(edit self, place: Vec2, zoom: F32) {
  point = @point_over(place)
  @drag(point, point, zoom)
}

// Centers the view on a place, unless that's in the window already.
pub fn Camera.bring_into_view(edit self, place: Vec2) {
  point = @point_over(place)
  if not (0 < point.x < @window.x and 0 < point.y < @window.y) { @drag(point, @window / 2, 1) }
}

// The glide back to the town begins from what's in the window.
pub fn Camera.release(edit self) {
  if not @is_held { return }
  half = @window / @scale / 2
  @framed = Region { low: @center - half, high: @center + half }
  @is_held = false
  @moves += 1
}
