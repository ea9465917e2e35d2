// What README.md's words mean, for the claims. The law in layout.stet is proved to agree with this.
//
// It reads only fields, and calls none of the law's code, so that one slip can't change both. Don't
// merge the two. Its sums are exact, and never overflow.
import ./grid { Side, Spot }
import ./layout { Layout }
import ./pieces { Outlook, Piece, Room }

// The column next to this one.
pub spec fn next_column(x: Int, side: Side) -> Int {
  if side == :left { x - 1 } else { x + 1 }
}

pub spec fn is_in_town(spot: Spot) -> Bool { 4 <= spot.x < 48 and 0 <= spot.y < 32 }

pub spec fn is_rock(layout: Layout, x: Int, y: Int) -> Bool {
  heights = layout.slope.heights
  y < heights[min(max(x, 0), heights.size - 1)]
}

pub spec fn piece_at(layout: Layout, x: Int, y: Int) -> Piece? {
  is_a_spot = Int.min_value() <= x <= Int.max_value() and Int.min_value() <= y <= Int.max_value()
  if is_a_spot { layout.pieces.get(Spot { x, y }) } else { none }
}

// Paving fills no square.
pub spec fn is_air(layout: Layout, spot: Spot) -> Bool {
  not is_rock(layout, spot.x, spot.y) and layout.pieces.get(spot) is none | some(:piazza)
}

// ## Support

// Under the square there's rock, a room, an arch, a half arch or a stair.
pub spec fn has_floor(layout: Layout, x: Int, y: Int) -> Bool {
  is_rock(layout, x, y - 1)
    or piece_at(layout, x, y - 1) is some(:room(_) | :arch | :half_arch(_) | :stair)
}

// A half arch springs from the rock, room, arch or stair beside it. Anything else needs a floor,
// and a piazza needs three, but a tower's upper storeys stand on the storey below.
pub spec fn is_supported(layout: Layout, spot: Spot, piece: Piece) -> Bool {
  (x, y) = (spot.x, spot.y)
  match piece {
    :half_arch(side) => is_rock(layout, next_column(x, side), y)
      or piece_at(layout, next_column(x, side), y) is some(:room(_) | :arch | :stair)
    :piazza =>
      has_floor(layout, x - 1, y) and has_floor(layout, x, y) and has_floor(layout, x + 1, y)
    :shaft | :belfry => piece_at(layout, x, y - 1) is some(:gateway | :shaft)
    else => has_floor(layout, x, y)
  }
}

// ## Daylight

// A wedge is beside its room and ends two storeys above it. A balcony's also has the upper two
// squares of the next column.
pub spec fn is_in_wedge(spot: Spot, room: Spot, window: Outlook) -> Bool {
  out = if window.side == :left { room.x - spot.x } else { spot.x - room.x }
  up = spot.y - room.y
  (out == 1 and 0 <= up <= 2) or (window.is_wide and out == 2 and 1 <= up <= 2)
}

// A well is the column next to the window, from above the wedge to the top of the town.
pub spec fn is_in_well(spot: Spot, room: Spot, window: Outlook) -> Bool {
  spot.x == next_column(room.x, window.side) and room.y + 2 < spot.y < 32
}

spec fn is_lid(piece: Piece?) -> Bool {
  piece is some(:room(_) | :terrace | :gateway | :shaft | :belfry)
}

// The wedge is empty, and the well holds no room, terrace or storey of a tower.
pub spec fn has_daylight(layout: Layout, room: Spot, window: Outlook) -> Bool {
  (every spot: Spot {
    if is_in_wedge(spot, room, window) { is_air(layout, spot) }
  })
    and every spot: Spot {
      if is_in_well(spot, room, window) { not is_lid(layout.pieces.get(spot)) }
    }
}

// The `holder` that's at `room` has a window, whose daylight the piece would take at that spot.
pub spec fn would_shade(room: Spot, holder: Piece, spot: Spot, piece: Piece) -> Bool {
  :room(Room { window: some(window), .. }) = holder else return false
  (is_in_wedge(spot, room, window) and piece != :piazza)
    or (is_in_well(spot, room, window) and is_lid(piece))
}

// ## Public works

// A piazza's sky is its three squares and all those above them. A belfry's is its row out to the
// sea, and the column above it.
pub spec fn is_in_sky(spot: Spot, work: Spot, holder: Piece) -> Bool {
  match holder {
    :piazza => work.x - 1 <= spot.x <= work.x + 1 and work.y <= spot.y < 32
    :belfry =>
      (0 <= spot.x < work.x and spot.y == work.y) or (spot.x == work.x and work.y < spot.y < 32)
    else => false
  }
}

pub spec fn has_clear_sky(layout: Layout, work: Spot, holder: Piece) -> Bool {
  every spot: Spot {
    if is_in_sky(spot, work, holder) { is_air(layout, spot) }
  }
}

// The `holder` that's at `work` has a sky, which the piece would harm at that spot.
pub spec fn would_cover(work: Spot, holder: Piece, spot: Spot, piece: Piece) -> Bool {
  is_in_sky(spot, work, holder)
    and (piece != :piazza or holder == :piazza)
    and not would_raise(work, holder, spot, piece)
}

// A tower is raised by building a belfry on its belfry, which is then a plain storey.
pub spec fn would_raise(work: Spot, holder: Piece, spot: Spot, piece: Piece) -> Bool {
  holder == :belfry and piece == :belfry and spot.x == work.x and spot.y == work.y + 1
}

pub spec fn is_raise(layout: Layout, spot: Spot, piece: Piece) -> Bool {
  piece == :belfry and piece_at(layout, spot.x, spot.y - 1) is some(:belfry)
}

// The piece is there, or else it's a belfry that has moved up and left a plain storey behind.
pub spec fn still_stands(layout: Layout, spot: Spot, piece: Piece) -> Bool {
  layout.pieces.get(spot) == piece
    or (piece == :belfry
      and layout.pieces.get(spot) is some(:shaft)
      and piece_at(layout, spot.x, spot.y + 1) is some(:shaft | :belfry))
}

// It's a plain storey or a gateway, with no storey on it yet.
pub spec fn is_stump(layout: Layout, spot: Spot, piece: Piece) -> Bool {
  piece is :gateway | :shaft and piece_at(layout, spot.x, spot.y + 1) is not some(:shaft | :belfry)
}

// So each tower goes on up to a belfry.
pub spec fn has_whole_towers(layout: Layout) -> Bool {
  every spot, piece in layout.pieces { not is_stump(layout, spot, piece) }
}

// It's an upper storey with twelve others under it.
pub spec fn is_too_high(layout: Layout, spot: Spot, piece: Piece) -> Bool {
  piece is :shaft | :belfry and every k in 1..=12 {
    piece_at(layout, spot.x, spot.y - k) is some(:gateway | :shaft | :belfry)
  }
}

// A piazza with this middle has all its squares in town, and shares none with another.
pub spec fn has_space_for_piazza(layout: Layout, middle: Spot) -> Bool {
  5 <= middle.x <= 46 and every other, piece in layout.pieces {
    piece != :piazza
      or other == middle
      or other.y != middle.y
      or other.x < middle.x - 2
      or other.x > middle.x + 2
  }
}

// ## Walking

// Nobody stands in rock, in a room or on thin air.
pub spec fn can_stand(layout: Layout, spot: Spot) -> Bool {
  not is_rock(layout, spot.x, spot.y)
    and layout.pieces.get(spot) is not some(:room(_))
    and has_floor(layout, spot.x, spot.y)
}

// A step is one square along, or one square up from a stair, or one square down onto a stair.
pub spec fn can_step(layout: Layout, from: Spot, to: Spot) -> Bool {
  (across, up) = (to.x - from.x, to.y - from.y)
  (up == 0 and (across == 1 or across == -1))
    or (across == 0 and up == 1 and layout.pieces.get(from) is some(:stair))
    or (across == 0 and up == -1 and layout.pieces.get(to) is some(:stair))
}

pub spec fn leads_to_harbor(layout: Layout, route: [Spot]) -> Bool {
  route.last() == Spot { x: 0, y: 1 }
    and (every spot in route { can_stand(layout, spot) })
    and every k in 1..route.size { can_step(layout, route[k - 1], route[k]) }
}

pub spec fn needs_route(piece: Piece) -> Bool {
  piece is :room(Room { door: some(_), .. }) | :piazza | :gateway
}

// A door's route starts just outside it, and a work's at the work itself.
pub spec fn starts_at_doorstep(route: [Spot], spot: Spot, piece: Piece) -> Bool {
  x = if piece is :room(Room { door: some(side), .. }) { next_column(spot.x, side) } else { spot.x }
  route.first() is some(first) and first.x == x and first.y == spot.y
}
