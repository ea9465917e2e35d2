// What stands where, and the law's checks for support, daylight, skies and a way home. Each is
// proved to say what meaning.stet does.
import ./grid { Spot, columns, harbor, quay_columns, rows }
import ./meaning
import ./pieces { Outlook, Piece }
import ./slope { Slope }

pub const most_storeys = 12

pub data Layout { slope: Slope, pieces: Map<Spot, Piece> = Map() }

pub fn Layout.is_air(self, spot: Spot) -> Bool {
  claim result == meaning.is_air(self, spot)

  not @slope.is_rock(spot) and @pieces.get(spot)?.fills_square() != true
}

// The squares that a piece is seen in.
pub fn squares_of(spot: Spot, piece: Piece) -> List<Spot> {
  if piece == :piazza { [spot.beside(:left), spot, spot.beside(:right)] } else { [spot] }
}

// ## Support

pub fn Layout.bears_weight(self, spot: Spot) -> Bool {
  @slope.is_rock(spot) or (@pieces.get(spot) is some(piece) and piece.bears_weight())
}

// One half arch can't spring from another, or the two could hold each other up in mid-air.
pub fn Layout.is_abutment(self, spot: Spot) -> Bool {
  @slope.is_rock(spot) or @pieces.get(spot) is some(:room(_) | :arch | :stair)
}

pub fn Layout.supports(self, spot: Spot, piece: Piece) -> Bool {
  claim result == meaning.is_supported(self, spot, piece)

  match piece {
    :half_arch(side) => @is_abutment(spot.beside(side))
    :piazza => squares_of(spot, piece).all(square => @bears_weight(square.below()))
    :shaft | :belfry => @pieces.get(spot.below()) is some(:gateway | :shaft)
    else => @bears_weight(spot.below())
  }
}

// ## Daylight

// The squares that a window's wedge of sky passes through. For one that faces right:
//
//     narrow:  . #        wide:  . # #
//              . #               . # #
//              W #               W # .
pub fn wedge(room: Spot, window: Outlook) -> List<Spot> {
  claim every spot: Spot { result.has(spot) == meaning.is_in_wedge(spot, room, window) }

  near = room.beside(window.side)
  if not window.is_wide { return [near, near.above(), near.above().above()] }
  far = near.beside(window.side).above()
  [near, near.above(), near.above().above(), far, far.above()]
}

// The squares that a window's light comes down through, from the top of its wedge upward.
pub fn well(room: Spot, window: Outlook) -> List<Spot> {
  claim every spot: Spot { result.has(spot) == meaning.is_in_well(spot, room, window) }

  column(room.beside(window.side).x, from: room.y + 3)
}

// The squares from that row up to the top of the town.
fn column(x: Int, from: Int) -> List<Spot> {
  claim every spot: Spot { result.has(spot) == (spot.x == x and from <= spot.y < rows) }

  var squares = List<Spot>()
  for y in from..rows {
    invariant every spot: Spot { squares.has(spot) == (spot.x == x and from <= spot.y < y) }

    squares.push(Spot { x, y })
  }

  squares
}

pub fn Layout.has_daylight(self, room: Spot, window: Outlook) -> Bool {
  claim result == meaning.has_daylight(self, room, window)

  wedge(room, window).all(spot => @is_air(spot))
    and well(room, window).all(spot => @pieces.get(spot)?.is_lid() != true)
}

// ## Public works

// The squares that a work keeps clear. Any other piece has none.
pub fn sky(work: Spot, holder: Piece) -> List<Spot> {
  claim every spot: Spot { result.has(spot) == meaning.is_in_sky(spot, work, holder) }

  match holder {
    :piazza => column(work.x - 1, from: work.y)
      + column(work.x, from: work.y)
      + column(work.x + 1, from: work.y)
    :belfry => seaward_of(work) + column(work.x, from: work.y + 1)
    else => []
  }
}

fn seaward_of(from: Spot) -> List<Spot> {
  claim every spot: Spot {
    result.has(spot) == (0 <= spot.x < from.x and spot.y == from.y)
  }

  var squares = List<Spot>()
  for x in 0..from.x { squares.push(Spot { ..from, x }) }

  squares
}

pub fn Layout.has_clear_sky(self, work: Spot, holder: Piece) -> Bool {
  claim result == meaning.has_clear_sky(self, work, holder)

  sky(work, holder).all(spot => @is_air(spot))
}

// A belfry that's built on a belfry takes its place at the top of the tower.
pub fn Layout.is_raise(self, spot: Spot, piece: Piece) -> Bool {
  claim result == meaning.is_raise(self, spot, piece)

  piece == :belfry and @pieces.get(spot.below()) is some(:belfry)
}

pub fn Layout.is_too_high(self, spot: Spot, piece: Piece) -> Bool {
  claim result == meaning.is_too_high(self, spot, piece)

  if piece is not :shaft | :belfry { return false }
  for k in 1..=most_storeys {
    if @pieces.get(Spot { ..spot, y: spot.y - k })?.is_storey() != true { return false }
  }

  true
}

// The middle of the piazza that this square is part of.
pub fn Layout.piazza_at(self, spot: Spot) -> Spot? {
  [spot.beside(:left), spot, spot.beside(:right)].first_where(
    near => @pieces.get(near) is some(:piazza)
  )
}

pub fn Layout.has_space_for_piazza(self, middle: Spot) -> Bool {
  claim result == meaning.has_space_for_piazza(self, middle)

  quay_columns < middle.x < columns - 1
    and [-2, -1, 1, 2].all(
      k => @pieces.get(Spot { ..middle, x: middle.x + k }) is not some(:piazza)
    )
}

// ## Walking

// Where the piece's route starts, if it needs one.
pub fn doorstep(spot: Spot, piece: Piece) -> Spot? {
  if piece is :piazza | :gateway { spot } else { spot.beside(try piece.door()) }
}

pub fn Layout.can_stand(self, spot: Spot) -> Bool {
  claim result == meaning.can_stand(self, spot)
  claim never panics

  is_walled = @pieces.get(spot) is some(piece) and not piece.is_passable()
  not @slope.is_rock(spot) and not is_walled and @bears_weight(spot.below())
}

// People walk on the level, and only go up or down by a stair.
pub fn Layout.can_step(self, from: Spot, to: Spot) -> Bool {
  claim result == meaning.can_step(self, from, to)
  claim never panics

  if from.y == to.y { return are_adjacent(from.x, to.x) }
  lower = if from.y < to.y { from } else { to }
  from.x == to.x and are_adjacent(from.y, to.y) and @pieces.get(lower) is some(:stair)
}

fn are_adjacent(a: Int, b: Int) -> Bool { a != b and min(a, b) + 1 == max(a, b) }

pub fn Layout.leads_to_harbor(self, route: [Spot]) -> Bool {
  claim result == meaning.leads_to_harbor(self, route)
  claim never panics

  route.last() == harbor and route.all(spot => @can_stand(spot)) and @is_unbroken(route)
}

fn Layout.is_unbroken(self, route: [Spot]) -> Bool {
  claim result == every k in 1..route.size { meaning.can_step(self, route[k - 1], route[k]) }

  for k in 1..route.size {
    if not @can_step(route[k - 1], route[k]) { return false }
  }

  true
}

// The later layout is the earlier one, with one more piece where there was air. If that's a raise,
// the old belfry is now a plain storey.
pub spec fn adds(earlier: Layout, later: Layout, added: Spot, piece: Piece) -> Bool {
  meaning.is_air(earlier, added)
    and identical(later.slope, earlier.slope)
    and later.pieces.get(added) == piece
    and every spot: Spot {
      if earlier.pieces.get(spot) is some(old_piece)
          and meaning.would_raise(spot, old_piece, added, piece) {
        later.pieces.get(spot) is some(:shaft)
      } else {
        spot == added or later.pieces.get(spot) == earlier.pieces.get(spot)
      }
    }
}

// A route can still be walked after a piece is added, unless that's a room and stands in its way.
pub proof fn route_survives(
  earlier: Layout,
  later: Layout,
  added: Spot,
  piece: Piece,
  route: [Spot],
) {
  require adds(earlier, later, added, piece), meaning.leads_to_harbor(earlier, route)
  require piece is not :room(_) or not route.has(added)
  claim meaning.leads_to_harbor(later, route)
}

// Nothing can be slipped in under a storey, so a new piece leaves each other one as high as it was.
pub proof fn height_survives(
  earlier: Layout,
  later: Layout,
  added: Spot,
  piece: Piece,
  storey: Spot,
) {
  require adds(earlier, later, added, piece)
  require every spot, it in earlier.pieces { meaning.is_supported(earlier, spot, it) }
  require storey == added or earlier.pieces.get(storey) is some(:shaft | :belfry)
  require meaning.is_too_high(later, storey, :shaft)
  claim meaning.is_too_high(earlier, storey, :shaft)

  if added.x == storey.x and storey.y - 12 <= added.y < storey.y {
    // The square over the new piece would hold a storey, which was standing on air.
    prove meaning.piece_at(later, storey.x, storey.y - (storey.y - added.y - 1))
      is some(:gateway | :shaft | :belfry)
  }
}
