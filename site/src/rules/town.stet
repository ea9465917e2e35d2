// The town and its law. Other modules can only change a Town by `build`, so these rules hold
// whatever they propose.
import ./grid { Spot }
import ./layout { Layout, route_survives, wedge }
import ./pieces { Piece, stone_in }
import ./slope { Slope }

pub const stone_supply = 1260

// `routes` has the path that each door has claimed, under the spot of the door's room.
pub type Town {
  pub readonly layout: Layout,
  pub readonly routes: Map<Spot, List<Spot>> = Map(),
  pub readonly quarry: Size = stone_supply,
}
  // Stone in the town plus stone in the quarry never changes.
  claim @layout.pieces.values().sum(stone_in) + @quarry == stone_supply
  // Nothing is built on the quay, or inside the rock.
  claim every spot, _ in @layout.pieces { spot.is_in_town() and not @layout.slope.is_rock(spot) }
  // Everything rests on rock or on masonry, of which the same is true.
  claim every spot, piece in @layout.pieces { @layout.supports(spot, piece) }
  // Every window has its wedge of sky.
  claim every spot, piece in @layout.pieces {
    if piece.window() is some(window) { @layout.has_daylight(spot, window) }
  }
  // Every door has a route from its doorstep, and every route can be walked to the harbor.
  claim every spot, piece in @layout.pieces {
    if piece.door() is some(side) {
      @routes.get(spot) is some(route) and route.first() == spot.beside(side)
    }
  }
  claim every _, route in @routes { @layout.leads_to_harbor(route) }

// Why something can't be built. `shades` and `blocks` name the room that would be harmed.
pub type Objection =
  | out_of_town
  | taken
  | spoken_for
  | shades(Spot)
  | blocks(Spot)
  | unsupported
  | dark
  | cut_off
  | no_stone

pub fn Town.new(slope: Slope) -> Town { Town { layout: Layout { slope } } }

// A room whose wedge of sky covers this spot.
pub fn Town.window_claiming(self, spot: Spot) -> Spot? {
  claim (result is none) == every room, piece in @layout.pieces {
    if piece.window() is some(window) { not wedge(room, window).has(spot) }
  }

  for room, piece in @layout.pieces {
    if piece.window() is some(window) and wedge(room, window).has(spot) { return room }
  }

  none
}

// A room whose route passes through this spot.
pub fn Town.door_claiming(self, spot: Spot) -> Spot? {
  claim (result is none) == every _, route in @routes { not route.has(spot) }

  for room, route in @routes {
    if route.has(spot) { return room }
  }

  none
}

pub fn Town.objection(self, spot: Spot, piece: Piece, route: [Spot]) -> Objection? {
  if not spot.is_in_town() { return :out_of_town }
  if not @layout.is_air(spot) { return :taken }
  if @window_claiming(spot) is some(room) { return :shades(room) }
  if not piece.is_passable() and @door_claiming(spot) is some(room) { return :blocks(room) }
  if stone_in(piece) > @quarry { return :no_stone }
  if not @layout.supports(spot, piece) { return :unsupported }
  if piece.window() is some(window) and not @layout.has_daylight(spot, window) { return :dark }
  if piece.door() is some(side) {
    if route.first() != spot.beside(side) or route.has(spot) { return :cut_off }
    if not @layout.leads_to_harbor(route) { return :cut_off }
  }

  none
}

// Builds one piece, or fails with the objection to it. A room with a door needs a `route` from its
// doorstep to the harbor.
pub fn Town.build(edit self, spot: Spot, piece: Piece, route: [Spot] = []) {
  claim succeeds == ((old self).objection(spot, piece, route) is none)
  claim if fails { identical(self, old self) } else { @layout.pieces.get(spot) == piece }

  // Claims are permanent: no window is bricked up, and no door is sent another way.
  claim every other, standing in old @layout.pieces {
    @layout.pieces.get(other) == standing and @routes.get(other) == (old @routes).get(other)
  }

  claim @layout.slope == old @layout.slope

  if @objection(spot, piece, route) is some(objection) { fail objection }
  spec earlier = @layout
  @layout.pieces[spot] = piece
  @quarry -= stone_in(piece)
  prove every _, claimed in @routes { @layout.leads_to_harbor(claimed) } by {
    route_survives(earlier, @layout, spot, piece, claimed)
  }

  if piece.door() is not none {
    proof route_survives(earlier, @layout, spot, piece, route)
    @routes[spot] = route
  }
}

// Follows a load down through the masonry, and says whether it gets to the rock in so many steps.
spec fn reaches_rock(layout: Layout, spot: Spot, steps: Int) -> Bool {
  if layout.slope.is_rock(spot) { return true }
  if steps <= 0 or not spot.is_in_town() { return false }
  match layout.pieces.get(spot) {
    none => false
    some(:half_arch(side)) => reaches_rock(layout, spot.beside(side), steps - 1)
    else => reaches_rock(layout, spot.below(), steps - 1)
  }
}

// Nothing floats, not even a group of pieces that lean on each other.
pub proof fn nothing_floats(town: Town, spot: Spot, steps: Int) {
  require town.layout.pieces.has(spot)
  require steps >= 2 * spot.y + (if town.layout.is_abutment(spot) { 0 } else { 1 })
  claim reaches_rock(town.layout, spot, steps)
  decreases steps

  if town.layout.pieces.get(spot) is some(piece) {
    next = if piece is :half_arch(side) { spot.beside(side) } else { spot.below() }
    if town.layout.pieces.has(next) { nothing_floats(town, next, steps - 1) }
  }
}
