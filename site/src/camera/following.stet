// How the camera follows the town, while the viewer isn't holding it.
part of camera

// A tower goes up quickly, and far above its tap, so the camera hurries to be there first.
const hurry_for_towers: F32 = 4

// Where the camera has to stand back from the panel, it leaves this many pixels to spare.
const panel_margin: F32 = 8

// A window that needs more than this is nearly all panel.
const largest_share: F32 = 10

// Glides for one frame toward a view of all these pieces, or of the whole hill if there are none.
pub fn Camera.follow(edit self, pieces: Map<Spot, Piece>, seconds: F32) {
  town = if pieces.is_empty() { whole_hill } else { around(pieces.keys()) }
  corners = pieces.map((spot, piece) => upper_left(spot, piece))
  is_late = pieces.any((spot, piece) => piece == :belfry and not @has_framed_spire(spot))
  @glide_toward(
    @clear_of_panel(town, corners),
    if is_late { seconds * hurry_for_towers } else { seconds },
  )
}

// As much of the hill as it takes to show the quarry, the harbor and these spots, with room to
// spare.
pub fn around(spots: [Spot]) -> Region {
  var share: F32 = 0.5
  for spot in spots {
    needed = vec2(F32(spot.x + 6), F32(spot.y + 4)) / whole_hill.high
    share = min(max(share, max(needed.x, needed.y)), 1)
  }

  share_of_hill(share)
}

// A share that's over 1 has all of the hill, and more of the sea and the sky.
fn share_of_hill(share: F32) -> Region {
  more_sea = (whole_hill.high.x - whole_hill.low.x) * max(share - 1, 0)
  Region {
    low: whole_hill.low * vec2(1, share) - vec2(more_sea, 0),
    high: whole_hill.high * vec2(min(share, 1), share),
  }
}

fn Camera.has_framed_spire(self, belfry: Spot) -> Bool {
  upper_right = middle_of(belfry.above()) + 0.5
  upper_right.x <= @framed.high.x and upper_right.y <= @framed.high.y
}

pub fn Camera.glide_toward(edit self, region: Region, seconds: F32) {
  if @is_held { return }
  progress = 1 - exp(-seconds * 0.7)
  @framed = Region {
    low: @framed.low.mix(region.low, progress),
    high: @framed.high.mix(region.high, progress),
  }

  (@center, @scale) = @framing(@framed)
}

// ## The title panel

// The region that's around the town, or a larger one if the panel would cover any of these upper
// left corners of its pieces.
fn Camera.clear_of_panel(self, town: Region, corners: [Vec2]) -> Region {
  if not @panel_covers(corners, town, margin: 0) { return town }
  var share = town.high.y / whole_hill.high.y
  while share < largest_share {
    share *= 1.02
    region = share_of_hill(share)
    if not @panel_covers(corners, region, margin: panel_margin) { return region }
  }

  town
}

fn Camera.panel_covers(self, corners: [Vec2], region: Region, margin: F32) -> Bool {
  (center, scale) = @framing(region)
  edge = Camera { ..self, center, scale }.place_under(@panel + margin)
  corners.any(corner => corner.x < edge.x and corner.y > edge.y)
}

// Nothing that's painted for a piece is above this or to its left, but the top of a fountain's
// spray. Each measure is kept beside the shape that it bounds.
fn upper_left(spot: Spot, piece: Piece) -> Vec2 {
  left = match piece {
    :room(Room { window: some(Outlook { side: :left, is_wide: true }), .. }) => balcony_overhang
    :piazza => paving_overhang
    else => trim_overhang
  }

  top: F32 = match piece {
    :piazza | :terrace => 1
    :belfry => spire_top
    else => rooftop
  }

  vec2(F32(spot.x), F32(spot.y)) + vec2(-left, top)
}
