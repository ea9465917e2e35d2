// The things that can be built. Each fills one square, apart from a piazza, which fills none.
import ./grid { Side }

// The way that a window faces. One with a balcony is wide, and claims more of the sky.
pub data Outlook { side: Side, is_wide: Bool = false }

// Families are numbered in the order that they came. A room with no window or door is a storeroom.
pub data Room { family: Int, window: Outlook? = none, door: Side? = none }

// A half arch springs from the wall on one side of it, so two of them can bridge an alley. A
// piazza's spot is the middle of its three squares. A bell tower is a gateway, some storeys of
// shaft and a belfry.
pub type Piece =
  | room(Room)
  | arch
  | half_arch(Side)
  | stair
  | terrace
  | piazza
  | gateway
  | shaft
  | belfry

// How many blocks of stone it takes.
pub fn stone_in(piece: Piece) -> Int {
  claim result > 0

  match piece {
    :piazza => 12
    :room(_) => 6
    :gateway | :shaft | :belfry => 4
    :arch => 3
    :half_arch(_) | :stair => 2
    :terrace => 1
  }
}

// Whether its top can be walked on and built on.
pub fn Piece.bears_weight(self) -> Bool { self is :room(_) | :arch | :half_arch(_) | :stair }

pub fn Piece.fills_square(self) -> Bool { self != :piazza }

pub fn Piece.is_storey(self) -> Bool { self is :gateway | :shaft | :belfry }

// Whether it's the last piece of a room, a piazza or a tower.
pub fn Piece.completes_building(self) -> Bool { self is :room(_) | :piazza | :belfry }

// A tower's upper storeys have no floor, so nobody gets into those either.
pub fn Piece.is_passable(self) -> Bool { self is not :room(_) }

// Whether it would keep the light from going down a well. Light gets through a street.
pub fn Piece.is_lid(self) -> Bool { self is :room(_) | :terrace or @is_storey() }

pub fn Piece.window(self) -> Outlook? {
  if self is :room(room) { room.window } else { none }
}

pub fn Piece.door(self) -> Side? {
  if self is :room(room) { room.door } else { none }
}

pub fn Piece.family(self) -> Int? {
  if self is :room(room) { room.family } else { none }
}
