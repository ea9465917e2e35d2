// What README.md's words mean, for the claims. The law in layout.stet is proved to agree with this.
//
// It reads only fields, and calls none of the law's code, so that one slip can't change both. Don't
// merge the two. Its sums are exact, and never overflow.
import ./grid { Side, Spot }
import ./layout { Layout }
import ./pieces { Outlook, Piece, Room }

// The column next to this one.
pub spec fn next_column(x: Int, side: Side) -> Int {
  if side == :left { x - 1 } else { x + 1 }
}

pub spec fn is_in_town(spot: Spot) -> Bool { 4 <= spot.x < 48 and 0 <= spot.y < 32 }

pub spec fn is_rock(layout: Layout, x: Int, y: Int) -> Bool {
  heights = layout.slope.heights
  y < heights[min(max(x, 0), heights.size - 1)]
}

pub spec fn piece_at(layout: Layout, x: Int, y: Int) -> Piece? {
  is_a_spot = Int.min_value() <= x <= Int.max_value() and Int.min_value() <= y <= Int.max_value()
  if is_a_spot { layout.pieces.get(Spot { x, y }) } else { none }
}

pub spec fn is_air(layout: Layout, spot: Spot) -> Bool {
  not is_rock(layout, spot.x, spot.y) and not layout.pieces.has(spot)
}

// ## Support

// Under the spot there's rock, or a piece that isn't a terrace.
pub spec fn has_floor(layout: Layout, spot: Spot) -> Bool {
  is_rock(layout, spot.x, spot.y - 1)
    or piece_at(layout, spot.x, spot.y - 1) is some(:room(_) | :arch | :half_arch(_) | :stair)
}

// A half arch springs from the rock, room, arch or stair beside it. Anything else needs a floor.
pub spec fn is_supported(layout: Layout, spot: Spot, piece: Piece) -> Bool {
  :half_arch(side) = piece else return has_floor(layout, spot)
  x = next_column(spot.x, side)
  is_rock(layout, x, spot.y) or piece_at(layout, x, spot.y) is some(:room(_) | :arch | :stair)
}

// ## Daylight

// A wedge is beside its room and ends two storeys above it. A balcony's also has the upper two
// squares of the next column.
pub spec fn is_in_wedge(spot: Spot, room: Spot, window: Outlook) -> Bool {
  out = if window.side == :left { room.x - spot.x } else { spot.x - room.x }
  up = spot.y - room.y
  (out == 1 and 0 <= up <= 2) or (window.is_wide and out == 2 and 1 <= up <= 2)
}

// A well is the column next to the window, from above the wedge to the top of the town.
pub spec fn is_in_well(spot: Spot, room: Spot, window: Outlook) -> Bool {
  spot.x == next_column(room.x, window.side) and room.y + 2 < spot.y < 32
}

// The wedge is empty, and the well holds no room or terrace.
pub spec fn has_daylight(layout: Layout, room: Spot, window: Outlook) -> Bool {
  (every spot: Spot {
    if is_in_wedge(spot, room, window) { is_air(layout, spot) }
  })
    and every spot: Spot {
      if is_in_well(spot, room, window) { layout.pieces.get(spot) is not some(:room(_) | :terrace) }
    }
}

// The `holder` that's at `room` has a window, whose daylight the piece would take at that spot.
pub spec fn would_shade(room: Spot, holder: Piece, spot: Spot, piece: Piece) -> Bool {
  :room(Room { window: some(window), .. }) = holder else return false
  is_in_wedge(spot, room, window)
    or (is_in_well(spot, room, window) and piece is :room(_) | :terrace)
}

// ## Walking

// Nobody stands in rock, in a room or on thin air.
pub spec fn can_stand(layout: Layout, spot: Spot) -> Bool {
  not is_rock(layout, spot.x, spot.y)
    and layout.pieces.get(spot) is not some(:room(_))
    and has_floor(layout, spot)
}

// A step is one square along, or one square up from a stair, or one square down onto a stair.
pub spec fn can_step(layout: Layout, from: Spot, to: Spot) -> Bool {
  (across, up) = (to.x - from.x, to.y - from.y)
  (up == 0 and (across == 1 or across == -1))
    or (across == 0 and up == 1 and layout.pieces.get(from) is some(:stair))
    or (across == 0 and up == -1 and layout.pieces.get(to) is some(:stair))
}

pub spec fn leads_to_harbor(layout: Layout, route: [Spot]) -> Bool {
  route.last() == Spot { x: 0, y: 1 }
    and (every spot in route { can_stand(layout, spot) })
    and every k in 1..route.size { can_step(layout, route[k - 1], route[k]) }
}

pub spec fn starts_at_doorstep(route: [Spot], room: Spot, door: Side) -> Bool {
  route.first() is some(first) and first.x == next_column(room.x, door) and first.y == room.y
}
