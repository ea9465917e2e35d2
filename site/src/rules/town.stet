// The town and its law. Other modules can only change a Town by `build`, so these rules hold
// whatever they propose.
import ./grid { Side, Spot }
import ./layout { Layout, adds, doorstep, height_survives, route_survives, sky, wedge, well }
import ./meaning
import ./pieces { Piece, Room, stone_in }
import ./slope { Slope }

pub const stone_supply = 1260

// `routes` has the path that each door or work has claimed, under the spot of its piece.
pub type Town {
  pub readonly layout: Layout,
  pub readonly routes: Map<Spot, List<Spot>> = Map(),
  pub readonly quarry: Size = stone_supply,
  pub readonly families: Int = 0,
}
  // Each family has one door.
  claim @families
    == @layout.pieces.values().count(piece => piece is :room(Room { door: some(_), .. }))
  // Stone in the town plus stone in the quarry never changes.
  claim @layout.pieces.values().sum(stone_in) + @quarry == 1260
  // Nothing is built on the quay, or inside the rock.
  claim every spot, _ in @layout.pieces {
    meaning.is_in_town(spot) and not meaning.is_rock(@layout, spot.x, spot.y)
  }
  // Everything rests on rock or on masonry, of which the same is true.
  claim every spot, piece in @layout.pieces { meaning.is_supported(@layout, spot, piece) }
  // Every window has its wedge of sky, and no room, terrace or tower in its well.
  claim every spot, piece in @layout.pieces {
    if piece is :room(Room { window: some(window), .. }) {
      meaning.has_daylight(@layout, spot, window)
    }
  }
  // Every work's sky is clear of rock and masonry.
  claim every spot, piece in @layout.pieces { meaning.has_clear_sky(@layout, spot, piece) }
  // No tower has more than 12 storeys.
  claim every spot, piece in @layout.pieces { not meaning.is_too_high(@layout, spot, piece) }
  // Every piazza is wholly in town, and shares no square with another.
  claim every spot, piece in @layout.pieces {
    piece != :piazza or meaning.has_space_for_piazza(@layout, spot)
  }
  // Every door and work has a route from its doorstep, and every route can be walked to the harbor.
  claim every spot, piece in @layout.pieces {
    if meaning.needs_route(piece) {
      @routes.get(spot) is some(route) and meaning.starts_at_doorstep(route, spot, piece)
    }
  }
  claim every _, route in @routes { meaning.leads_to_harbor(@layout, route) }
  // Only a door or a work has a route.
  claim every spot, _ in @routes {
    @layout.pieces.get(spot) is some(piece) and meaning.needs_route(piece)
  }
  // Claims are permanent: no window is bricked up, and no door is sent another way.
  claim every method { keeps(self, old self) }

// The later town has the earlier one's slope, each of its pieces, and the same route for each. Its
// towers may have been raised.
pub spec fn keeps(later: Town, earlier: Town) -> Bool {
  identical(later.layout.slope, earlier.layout.slope)
    and every spot, piece in earlier.layout.pieces {
      meaning.still_stands(later.layout, spot, piece)
        and later.routes.get(spot) == earlier.routes.get(spot)
    }
}

pub proof fn keeps_in_turn(latest: Town, later: Town, earlier: Town) {
  require keeps(latest, later), keeps(later, earlier)
  claim keeps(latest, earlier)
}

// Why something can't be built. `covers`, `shades` and `blocks` name the piece that would be
// harmed. The last three only answer a tap, and the law never gives them.
pub type Objection =
  | out_of_town
  | taken
  | too_tall
  | covers(Spot)
  | shades(Spot)
  | blocks(Spot)
  | unsupported
  | dark
  | cramped
  | broken_route
  | no_stone
  | spoken_for
  | no_site
  | loses_summit

// All that the law asks of a new piece.
pub spec fn is_lawful(town: Town, spot: Spot, piece: Piece, route: [Spot]) -> Bool {
  layout = town.layout
  meaning.is_in_town(spot)
    and meaning.is_air(layout, spot)
    and not meaning.is_too_high(layout, spot, piece)
    and (every work, holder in layout.pieces { not meaning.would_cover(work, holder, spot, piece) })
    and (every room, holder in layout.pieces { not meaning.would_shade(room, holder, spot, piece) })
    and (piece is not :room(_) or every _, claimed in town.routes { not claimed.has(spot) })
    and stone_in(piece) <= town.quarry
    and (meaning.is_supported(layout, spot, piece) or meaning.is_raise(layout, spot, piece))
    and not would_be_dark(layout, spot, piece)
    and (piece != :piazza or meaning.has_space_for_piazza(layout, spot))
    and not has_broken_route(layout, spot, piece, route)
}

spec fn would_be_dark(layout: Layout, spot: Spot, piece: Piece) -> Bool {
  not meaning.has_clear_sky(layout, spot, piece)
    or (piece is :room(Room { window: some(window), .. })
      and not meaning.has_daylight(layout, spot, window))
}

spec fn has_broken_route(layout: Layout, spot: Spot, piece: Piece, route: [Spot]) -> Bool {
  if not meaning.needs_route(piece) { return false }
  not meaning.starts_at_doorstep(route, spot, piece)
    or (piece is :room(_) and route.has(spot))
    or not meaning.leads_to_harbor(layout, route)
}

// Whether the objection is true, and any room or work that it names really would be harmed.
pub spec fn is_fair(
  objection: Objection,
  town: Town,
  spot: Spot,
  piece: Piece,
  route: [Spot],
) -> Bool {
  layout = town.layout
  match objection {
    :out_of_town => not meaning.is_in_town(spot)
    :taken => not meaning.is_air(layout, spot)
    :too_tall => meaning.is_too_high(layout, spot, piece)
    :covers(work) =>
      layout.pieces.get(work) is some(holder) and meaning.would_cover(work, holder, spot, piece)
    :shades(room) =>
      layout.pieces.get(room) is some(holder) and meaning.would_shade(room, holder, spot, piece)
    :blocks(holder) =>
      piece is :room(_) and town.routes.get(holder) is some(claimed) and claimed.has(spot)
    :unsupported =>
      not meaning.is_supported(layout, spot, piece) and not meaning.is_raise(layout, spot, piece)
    :dark => would_be_dark(layout, spot, piece)
    :cramped => piece == :piazza and not meaning.has_space_for_piazza(layout, spot)
    :broken_route => has_broken_route(layout, spot, piece, route)
    :no_stone => stone_in(piece) > town.quarry
    :spoken_for | :no_site | :loses_summit => false
  }
}

pub fn Town.new(slope: Slope) -> Town {
  claim identical(result.layout.slope, slope) and result.layout.pieces.is_empty()

  Town { layout: Layout { slope } }
}

// The oldest work whose sky forbids such a piece at this spot.
pub fn Town.sky_claiming(self, spot: Spot, against: Piece) -> Spot? {
  spec pieces = @layout.pieces.entry_list()
  claim result
    == pieces.first_where(entry => meaning.would_cover(entry.key, entry.value, spot, against))?.key
  claim never panics

  for work, piece in @layout.pieces {
    if piece == :belfry and against == :belfry and spot == work.above() { continue }
    if (against.fills_square() or piece == :piazza) and sky(work, piece).has(spot) { return work }
  }

  none
}

// The oldest room whose window forbids such a piece at this spot, by its wedge or by its well.
pub fn Town.window_claiming(self, spot: Spot, against: Piece) -> Spot? {
  spec pieces = @layout.pieces.entry_list()
  claim result
    == pieces.first_where(entry => meaning.would_shade(entry.key, entry.value, spot, against))?.key
  claim never panics

  for room, piece in @layout.pieces {
    window = piece.window() else continue
    if against.fills_square() and wedge(room, window).has(spot) { return room }
    if against.is_lid() and well(room, window).has(spot) { return room }
  }

  none
}

// The oldest room or work whose route passes through this spot.
pub fn Town.route_claiming(self, spot: Spot) -> Spot? {
  claim result == @routes.entry_list().first_where(entry => entry.value.has(spot))?.key

  for holder, route in @routes {
    if route.has(spot) { return holder }
  }

  none
}

pub fn Town.objection(self, spot: Spot, piece: Piece, route: [Spot]) -> Objection? {
  claim (result is none) == is_lawful(self, spot, piece, route)
  claim if result is some(objection) { is_fair(objection, self, spot, piece, route) }
  claim never panics

  // Works' skies object first, then windows and then routes, and the oldest of each.
  spec work = @sky_claiming(spot, piece)
  spec room = @window_claiming(spot, piece)
  claim if result is some(:covers(holder)) { work == holder }
  claim if result is some(:shades(holder)) { work is none and room == holder }
  claim if result is some(:blocks(holder)) {
    work is none and room is none and @route_claiming(spot) == holder
  }

  if not spot.is_in_town() { return :out_of_town }
  if not @layout.is_air(spot) { return :taken }
  if @layout.is_too_high(spot, piece) { return :too_tall }
  if @sky_claiming(spot, piece) is some(holder) { return :covers(holder) }
  if @window_claiming(spot, piece) is some(holder) { return :shades(holder) }
  if not piece.is_passable() and @route_claiming(spot) is some(holder) { return :blocks(holder) }
  if stone_in(piece) > @quarry { return :no_stone }
  if not @layout.supports(spot, piece) and not @layout.is_raise(spot, piece) { return :unsupported }
  if piece.window() is some(window) and not @layout.has_daylight(spot, window) { return :dark }
  if not @layout.has_clear_sky(spot, piece) { return :dark }
  if piece == :piazza and not @layout.has_space_for_piazza(spot) { return :cramped }
  if doorstep(spot, piece) is some(start) {
    if route.first() != start or (not piece.is_passable() and route.has(spot)) {
      return :broken_route
    }

    if not @layout.leads_to_harbor(route) { return :broken_route }
  }

  none
}

// Builds one piece, or fails with the objection to it. A work, or a room with a door, needs a
// `route` from its doorstep to the harbor.
pub fn Town.build(edit self, spot: Spot, piece: Piece, route: [Spot] = []) {
  claim succeeds == is_lawful(old self, spot, piece, route)
  claim if fails { identical(self, old self) } else { adds(old @layout, @layout, spot, piece) }
  claim if succeeds { @quarry == old @quarry - stone_in(piece) }
  claim if succeeds and meaning.needs_route(piece) { @routes.get(spot) == route }
  claim @families
    == old @families + (if succeeds and piece is :room(Room { door: some(_), .. }) { 1 } else { 0 })
  claim every other, _ in @layout.pieces { other == spot or (old @layout).pieces.has(other) }
  claim never panics

  // Pieces and routes are kept in order of age. A raised belfry keeps its place, and it's the
  // storey under it that's new.
  claim if succeeds and meaning.is_raise(old @layout, spot, piece) {
    @layout.pieces.keys()
      == (old @layout).pieces.keys().map(key => if key == spot.below() { spot } else { key })
        + [spot.below()]
  } else if succeeds {
    @layout.pieces.keys() == (old @layout).pieces.keys() + [spot]
  }

  claim @routes.keys() == (old @routes).keys() or @routes.keys() == (old @routes).keys() + [spot]

  if @objection(spot, piece, route) is some(objection) { fail objection }
  spec earlier = @layout
  @layout.pieces[spot] = piece
  if @layout.is_raise(spot, piece) {
    // The new belfry moves into the old one's gap, so the tower's sky is as old as it was.
    @layout.pieces.swap_remove(spot.below())
    @layout.pieces[spot.below()] = :shaft
  }

  @quarry -= stone_in(piece)
  prove every storey, it in @layout.pieces { not meaning.is_too_high(@layout, storey, it) } by {
    if meaning.is_too_high(@layout, storey, it) {
      height_survives(earlier, @layout, spot, piece, storey)
    }
  }

  prove every _, claimed in @routes { meaning.leads_to_harbor(@layout, claimed) } by {
    route_survives(earlier, @layout, spot, piece, claimed)
  }

  if piece.door() is not none { @families += 1 }
  if doorstep(spot, piece) is not none {
    proof route_survives(earlier, @layout, spot, piece, route)
    @routes[spot] = route
  }
}

// Follows a load down through the masonry, and says whether it gets to the rock in so many steps.
spec fn reaches_rock(layout: Layout, x: Int, y: Int, steps: Int) -> Bool {
  if meaning.is_rock(layout, x, y) { return true }
  if steps <= 0 { return false }
  match meaning.piece_at(layout, x, y) {
    none => false
    some(:half_arch(side)) => reaches_rock(layout, meaning.next_column(x, side), y, steps - 1)
    else => reaches_rock(layout, x, y - 1, steps - 1)
  }
}

// Nothing floats, not even a group of pieces that lean on each other.
pub proof fn nothing_floats(town: Town, x: Int, y: Int, steps: Int) {
  require meaning.piece_at(town.layout, x, y) is not none
  require steps
    >= 2 * y + (if meaning.piece_at(town.layout, x, y) is some(:half_arch(_)) { 1 } else { 0 })
  claim reaches_rock(town.layout, x, y, steps)
  decreases steps

  if meaning.piece_at(town.layout, x, y) is some(piece) {
    (next_x, next_y) = if piece is :half_arch(side) {
      (meaning.next_column(x, side), y)
    } else {
      (x, y - 1)
    }

    if meaning.piece_at(town.layout, next_x, next_y) is not none {
      nothing_floats(town, next_x, next_y, steps - 1)
    }
  }
}

// Nobody is walled in: just outside each window there's open air, and just outside each door
// there's a floor, with neither rock nor a room on it.
pub proof fn nobody_is_walled_in(town: Town, home: Spot, room: Room, outside: Spot) {
  require town.layout.pieces.get(home) == Piece.room(room), outside.y == home.y

  spec side = if outside.x < home.x { Side.left } else { Side.right }
  spec is_next = outside.x == home.x - 1 or outside.x == home.x + 1
  spec is_open = outside.y >= town.layout.slope.height(outside.x)
  claim if is_next and room.window?.side == side {
    is_open and town.layout.pieces.get(outside) is none | some(:piazza)
  }

  claim if is_next and room.door == side {
    is_open
      and town.layout.pieces.get(outside) is not some(:room(_))
      and meaning.has_floor(town.layout, outside.x, outside.y)
  }
}

// Nobody is roofed over: however high one goes from just outside a window, there's only air or
// paving, and the arches and stairs that light gets through.
pub proof fn nobody_is_roofed_over(town: Town, home: Spot, room: Room, overhead: Spot) {
  require town.layout.pieces.get(home) == Piece.room(room), overhead.y >= home.y
  require room.window?.side == (if overhead.x < home.x { Side.left } else { Side.right })
  require overhead.x == home.x - 1 or overhead.x == home.x + 1
  claim overhead.y >= town.layout.slope.height(overhead.x)
  claim town.layout.pieces.get(overhead) is none | some(:piazza | :arch | :half_arch(_) | :stair)

  // Rock never overhangs, so it's enough that there's none just outside.
  nobody_is_walled_in(town, home, room, Spot { x: overhead.x, y: home.y })
}

// No work is hidden: only air and paving lie over a piazza, over a belfry, or between that and the
// sea.
pub proof fn no_work_is_hidden(town: Town, work: Spot, spot: Spot) {
  spec holder = town.layout.pieces.get(work)
  spec is_over_piazza = holder == some(:piazza) and -1 <= spot.x - work.x <= 1 and spot.y >= work.y
  spec is_over_belfry = holder == some(:belfry) and spot.x == work.x and spot.y > work.y
  spec is_seaward = holder == some(:belfry) and spot.x < work.x and spot.y == work.y
  claim if is_over_piazza or is_over_belfry or is_seaward {
    town.layout.pieces.get(spot) is none | some(:piazza)
  }
}

// A belfry is its tower's only one, and there's no storey above it.
pub proof fn a_belfry_is_the_top(town: Town, belfry: Spot, storey: Spot) {
  require town.layout.pieces.get(belfry) is some(:belfry), storey.x == belfry.x
  claim if town.layout.pieces.get(storey) is some(:gateway | :shaft) { storey.y < belfry.y }
  claim if town.layout.pieces.get(storey) is some(:belfry) { storey == belfry }
}

// Nothing can stand over a belfry's row, so the row above is clear too.
pub proof fn a_raise_sees_the_sea(town: Town, spot: Spot) {
  claim if meaning.is_raise(town.layout, spot, :belfry) {
    meaning.has_clear_sky(town.layout, spot, :belfry)
  }

  if not meaning.is_raise(town.layout, spot, :belfry) { return }
  prove every square: Spot {
    if meaning.is_in_sky(square, spot, :belfry) { meaning.is_air(town.layout, square) }
  } by {
    if square.y == spot.y and 0 <= square.x < spot.x {
      prove meaning.is_air(town.layout, square.below())
      if town.layout.pieces.get(square) is some(:half_arch(side)) {
        prove square.beside(side) == spot
          or meaning.is_air(town.layout, square.beside(side).below())
      }
    }
  }
}

// A tower carries nothing but its own next storey, and no half arch springs from it.
pub proof fn nothing_leans_on_a_tower(town: Town, storey: Spot, spot: Spot, piece: Piece) {
  require town.layout.pieces.get(storey) is some(:gateway | :shaft | :belfry)
  require town.layout.pieces.get(spot) == piece
  claim if spot.x == storey.x and spot.y == storey.y + 1 {
    piece is :shaft | :belfry | :half_arch(_)
  }

  claim if piece is :half_arch(side) {
    (meaning.next_column(spot.x, side), spot.y) != (storey.x, storey.y)
  }
}

// Nobody has to jump: a route has a stair on each level from the harbor's up to its doorstep's.
pub proof fn nobody_jumps(layout: Layout, route: [Spot], level: Int) {
  require meaning.leads_to_harbor(layout, route), 1 <= level < route[0].y
  claim any spot in route { spot.y == level and layout.pieces.get(spot) is some(:stair) }
  decreases route.size

  if route[1].y > level { nobody_jumps(layout, route[1..], level) }
}
