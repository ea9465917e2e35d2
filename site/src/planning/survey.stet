// A flat copy of the town, with its claims marked, which is quick to search. Nothing has to trust
// it, since the town checks each piece for itself.
import ../rules/grid { Side, Spot, columns, rows }
import ../rules/layout { sky, wedge, well }
import ../rules/pieces { Piece }
import ../rules/slope { Slope }
import ../rules/town { Town }
import ./plans { Placement, is_street }

// `is_sky` says whether the square is in a wedge or a work's sky, and `is_well` and `is_path`
// whether it's in a well or on a route. Paving isn't marked, since it fills no square.
pub data Square {
  piece: Piece? = none,
  is_rock: Bool = false,
  is_sky: Bool = false,
  is_well: Bool = false,
  is_path: Bool = false,
}

pub fn Square.is_air(self) -> Bool { not @is_rock and @piece is none }
pub fn Square.is_passable(self) -> Bool { not @is_rock and @piece is not some(:room(_)) }
pub fn Square.bears_weight(self) -> Bool { @is_rock or @piece?.bears_weight() == true }
pub fn Square.is_abutment(self) -> Bool { @bears_weight() and @piece is not some(:half_arch(_)) }

pub const square_count = columns * rows

// A spot's place in any list that has one item for each square.
pub fn index_of(spot: Spot) -> Int? {
  if 0 <= spot.x < columns and 0 <= spot.y < rows { spot.y * columns + spot.x } else { none }
}

pub fn spot_of_index(index: Int) -> Spot { Spot { x: index % columns, y: index / columns } }

// By custom the town keeps close to its hill, and lower still by the harbor.
fn max_storeys(column: Int) -> Int { min(2 + column / 2, 10) }

pub type Survey { slope: Slope, squares: List<Square> }

pub fn Survey.new(town: Town) -> Survey {
  var squares = List.filled_by(square_count, k => Square {
    is_rock: town.layout.slope.is_rock(spot_of_index(k)),
  })

  for spot, piece in town.layout.pieces {
    if piece.fills_square() and index_of(spot) is some(k) { squares[k].piece = piece }
    for open in sky(spot, piece) {
      if index_of(open) is some(k) { squares[k].is_sky = true }
    }

    window = piece.window() else continue
    for lit in wedge(spot, window) {
      if index_of(lit) is some(k) { squares[k].is_sky = true }
    }

    for lit in well(spot, window) {
      if index_of(lit) is some(k) { squares[k].is_well = true }
    }
  }

  for _, route in town.routes {
    for spot in route {
      if index_of(spot) is some(k) { squares[k].is_path = true }
    }
  }

  Survey { slope: town.layout.slope, squares }
}

// The survey as it would be with these stairs and arches.
pub fn Survey.with_street(self, plan: [Placement]) -> Survey {
  var after: Survey = copy self
  for placement in plan {
    if index_of(placement.spot) is some(k) { after.squares[k].piece = placement.piece }
  }

  after
}

// Whatever is off the map counts as air.
pub fn Survey.at(self, spot: Spot) -> Square {
  if index_of(spot) is some(k) { @squares[k] } else { Square {} }
}

// The ground floor is 0. So is any spot against a cliff, since stone can be lowered from its top.
pub fn Survey.storey(self, spot: Spot) -> Int {
  ground = max(@slope.height(spot.x), max(@slope.height(spot.x - 1), @slope.height(spot.x + 1)))
  max(spot.y - ground, 0)
}

// Whether an arch, a half arch or a stair could go here.
pub fn Survey.is_free(self, spot: Spot) -> Bool {
  square = @at(spot)
  spot.is_in_town()
    and square.is_air()
    and not square.is_sky
    and @storey(spot) < max_storeys(spot.x)
}

// A pier is a stack of arches, and builders won't put up more than this many at a time.
const max_pier = 4

// What it takes to put a floor under a spot: nothing, a half arch or a pier.
pub fn Survey.footing(self, spot: Spot) -> List<Placement>? {
  claim if result is some(plan) { is_street(plan) }

  under = spot.below()
  if @at(under).bears_weight() { return [] }
  if @is_free(under) and not @at(under.below()).bears_weight() {
    for side in Side.all {
      if @at(under.beside(side)).is_abutment() {
        return [Placement { spot: under, piece: :half_arch(side) }]
      }
    }
  }

  @stack_under(spot, :arch)
}

// Fills the gap under a spot with at most `most` of one piece, from the bottom up.
pub fn Survey.stack_under(
  self,
  spot: Spot,
  piece: Piece,
  most: Int = max_pier,
) -> List<Placement>? {
  claim if result is some(plan) {
    every placement in plan { placement.piece == piece }
  }

  var plan = List<Placement>(), under = spot.below()
  while not @at(under).bears_weight() {
    if plan.size == most or not @is_free(under) { return none }
    plan.push(Placement { spot: under, piece })
    under = under.below()
  }

  plan.reversed()
}
