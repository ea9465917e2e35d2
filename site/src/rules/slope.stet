// The rock that the town stands on.
import ./grid { Spot, columns, quay_columns }

// This leaves room for a few storeys on the highest summit.
pub const max_height = 25

// The ground stays level a little past the quay, so that there's always room for the first stairs.
pub const shore_columns = quay_columns + 3

pub type Height = Int where 1 <= it <= max_height

pub type Slope { pub readonly heights: List<Height> } where heights.size == columns
  // The quay and the shore are always level, so the harbor is never buried.
  claim every column, height in @heights { column >= shore_columns or height == 1 }

pub fn Slope.level() -> Slope { Slope { heights: List.filled(columns, 1) } }

// Past either end, the ground carries on at the height of the last column.
pub fn Slope.height(self, column: Int) -> Height { @heights[column.clamp(0, columns - 1)] }

pub fn Slope.is_rock(self, spot: Spot) -> Bool { spot.y < @height(spot.x) }

// Comes as near to that height as the limits allow. The shore can't be changed.
pub fn Slope.set_height(edit self, column: Int, height: Int) {
  if shore_columns <= column < columns { @heights[column] = height.clamp(1, max_height) }
}
