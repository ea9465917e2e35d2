// The town is laid out in squares the size of one room. x runs inland from the harbor, and y runs
// up from the sea.

pub const columns = 48
pub const rows = 32

pub data Spot { x: Int, y: Int }

// Every route ends here, at the seaward end of the quay.
pub const harbor = Spot { x: 0, y: 1 }

// Nothing is built in these first columns, and they're always level.
pub const quay_columns = 4

pub table Side | step: Int {
  left         | -1
  right        | 1
}

pub fn Side.opposite(self) -> Side {
  if self == :left { :right } else { :left }
}

pub fn Spot.above(self) -> Spot { Spot { x: @x, y: @y + 1 } }
pub fn Spot.below(self) -> Spot { Spot { x: @x, y: @y - 1 } }
pub fn Spot.beside(self, side: Side) -> Spot { Spot { x: @x + side.step, y: @y } }

// It's counted across plus up or down.
pub fn Spot.distance_to(self, other: Spot) -> Int { (@x - other.x).abs() + (@y - other.y).abs() }

pub fn Spot.is_in_town(self) -> Bool { quay_columns <= @x < columns and 0 <= @y < rows }
