// A flat copy of the town, with its claims marked, which is quick to search. Nothing has to trust
// it, since the town checks each piece for itself.
import ../rules/grid { Side, Spot, columns, rows }
import ../rules/layout { wedge }
import ../rules/pieces { Piece, stone_in }
import ../rules/town { Town }

// One piece to be built.
pub data Work { spot: Spot, piece: Piece }

pub fn stone_for(works: [Work]) -> Int { works.sum(work => stone_in(work.piece)) }

// `is_sky` and `is_path` say whether a window or a door has claimed the square.
pub data Square {
  piece: Piece? = none,
  is_rock: Bool = false,
  is_sky: Bool = false,
  is_path: Bool = false,
}

pub fn Square.is_air(self) -> Bool { not @is_rock and @piece is none }
pub fn Square.is_passable(self) -> Bool { not @is_rock and @piece is not some(:room(_)) }
pub fn Square.bears_weight(self) -> Bool { @is_rock or @piece?.bears_weight() == true }
pub fn Square.is_abutment(self) -> Bool { @bears_weight() and @piece is not some(:half_arch(_)) }

pub const square_count = columns * rows

// A spot's place in any list that has one item for each square.
pub fn index_of(spot: Spot) -> Int? {
  if 0 <= spot.x < columns and 0 <= spot.y < rows { spot.y * columns + spot.x } else { none }
}

pub fn spot_at(index: Int) -> Spot { Spot { x: index % columns, y: index / columns } }

pub type Survey { squares: List<Square> }

pub fn Survey.new(town: Town) -> Survey {
  var squares =
    List.filled_by(square_count, k => Square { is_rock: town.layout.slope.is_rock(spot_at(k)) })
  for spot, piece in town.layout.pieces {
    if index_of(spot) is some(k) { squares[k].piece = piece }
    side = piece.window() else continue
    for lit in wedge(spot, side) {
      if index_of(lit) is some(k) { squares[k].is_sky = true }
    }
  }

  for _, route in town.routes {
    for spot in route {
      if index_of(spot) is some(k) { squares[k].is_path = true }
    }
  }

  Survey { squares }
}

// Whatever is off the map counts as air.
pub fn Survey.at(self, spot: Spot) -> Square {
  if index_of(spot) is some(k) { @squares[k] } else { Square {} }
}

// Whether a piece that people can pass through could go here.
pub fn Survey.is_free(self, spot: Spot) -> Bool {
  square = @at(spot)
  spot.is_in_town() and square.is_air() and not square.is_sky
}

// What it takes to put a floor under a spot, from the bottom up, if that's at most `depth` pieces.
pub fn Survey.footing(self, spot: Spot, depth: Int = 3) -> List<Work>? {
  under = spot.below()
  if @at(under).bears_weight() { return [] }
  if depth == 0 or not @is_free(under) { return none }
  for side in Side.all {
    if @at(under.beside(side)).is_abutment() and not @at(under.below()).bears_weight() {
      return [Work { spot: under, piece: :half_arch(side) }]
    }
  }

  (try @footing(under, depth - 1)) + [Work { spot: under, piece: :arch }]
}
