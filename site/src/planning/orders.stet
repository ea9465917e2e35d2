// The places where a public work might go, and all that would have to be built for each.
import ../rules/grid { Side, Spot }
import ../rules/layout { Layout, most_storeys }
import ../rules/meaning
import ../rules/pieces { Piece, stone_in }
import ../rules/town { Objection, Town, a_raise_sees_the_sea, is_fair, is_lawful }
import ./plans { Placement, is_street }
import ./survey { Survey }
import ./ways { Way, Ways }

pub type PublicWork = piazza | tower

const fewest_storeys = 5

// Why an order is refused at this square, before any site is looked for. A route is no objection,
// and only a piazza's sky is one to a piazza.
pub fn objection_at(town: Town, kind: PublicWork, wish: Spot) -> Objection? {
  spec by_law = town.objection(wish, if kind == :piazza { :piazza } else { :gateway }, [])
  claim if by_law is some(:out_of_town | :taken | :covers(_) | :shades(_)) {
    result == by_law
  } else if town.quarry < (if kind == :piazza { 12 } else { 20 }) {
    result == some(:no_stone)
  } else {
    result is none
  }

  (base, pieces) = if kind == :piazza { (Piece.piazza, 1) } else { (Piece.gateway, fewest_storeys) }
  objection = town.objection(wish, base, [])
  if objection is some(:out_of_town | :taken | :covers(_) | :shades(_)) { return objection }
  if stone_in(base) * pieces > town.quarry { :no_stone } else { none }
}

// The plan is some stairs and arches, and then one whole piazza or tower at the site.
pub spec fn is_work_at(plan: [Placement], kind: PublicWork, site: Spot) -> Bool {
  last = plan.last() else return false
  height = last.spot.y - site.y
  (if kind == :piazza { height == 0 } else { 4 <= height <= 11 })
    and height < plan.size
    and every k, placement in plan {
      level = k - (plan.size - 1 - height)
      if level < 0 {
        placement.piece is :arch | :half_arch(_) | :stair
      } else {
        placement.spot.x == site.x
          and placement.spot.y == site.y + level
          and placement.piece
            == if kind == :piazza {
              Piece.piazza
            } else if level == 0 {
              Piece.gateway
            } else if level < height {
              Piece.shaft
            } else {
              Piece.belfry
            }
      }
    }
}

// All that has to be built for a work at this site, if it has space there, whatever stone it takes.
pub fn plan_at(
  kind: PublicWork,
  site: Spot,
  layout: Layout,
  survey: Survey,
  ways: Ways,
  street: Way,
) -> List<Placement>? {
  claim if result is some(plan) { is_work_at(plan, kind, site) }

  if not site.is_in_town() { return none }
  approach = try approach_to(kind, site, survey, ways, street)

  // The work's own stairs mustn't be in its sky.
  var after: Layout = copy layout
  for placement in approach { after.pieces[placement.spot] = placement.piece }
  match kind {
    :piazza => approach + try piazza_plan(site, after)
    :tower => approach + try tower_plan(site, after, survey)
  }
}

// The stairs and arches for the way to a site, and for a piazza's other two floors.
fn approach_to(
  kind: PublicWork,
  site: Spot,
  survey: Survey,
  ways: Ways,
  street: Way,
) -> List<Placement>? {
  claim if result is some(plan) { is_street(plan) }

  var plan = (try ways.way_from(site)).plan
  if kind == :piazza {
    for side in Side.all {
      plan += try survey.with_street(plan).footing(site.beside(side))
    }
  }

  street.adapt(plan)
}

fn piazza_plan(middle: Spot, layout: Layout) -> List<Placement>? {
  if layout.pieces.has(middle) or not layout.has_space_for_piazza(middle) { return none }
  if layout.has_clear_sky(middle, :piazza) {
    [Placement { spot: middle, piece: :piazza }]
  } else {
    none
  }
}

fn tower_plan(gateway: Spot, layout: Layout, survey: Survey) -> List<Placement>? {
  storeys = try storeys_for(layout, gateway)
  tower = List.filled_by(storeys, k => Placement {
    spot: Spot { ..gateway, y: gateway.y + k },
    piece: if k == 0 { :gateway } else if k < storeys - 1 { :shaft } else { :belfry },
  })

  is_free = tower.all(storey => {
    square = survey.at(storey.spot)
    layout.is_air(storey.spot) and not square.is_sky and not square.is_well
  })

  if is_free { tower } else { none }
}

// Whether a tower of so many storeys would have its belfry in town, with a clear sky.
spec fn would_see_the_sea(layout: Layout, gateway: Spot, storeys: Int) -> Bool {
  any belfry: Spot {
    belfry.x == gateway.x
      and belfry.y == gateway.y + storeys - 1
      and meaning.is_in_town(belfry)
      and meaning.has_clear_sky(layout, belfry, :belfry)
  }
}

fn storeys_for(layout: Layout, gateway: Spot) -> Int? {
  claim if result is some(storeys) {
    5 <= storeys <= 12 and would_see_the_sea(layout, gateway, storeys)
  }

  claim every fewer in 5..(result else 13) { not would_see_the_sea(layout, gateway, fewer) }

  for storeys in fewest_storeys..=most_storeys {
    belfry = Spot { ..gateway, y: gateway.y + storeys - 1 }
    if belfry.is_in_town() and layout.has_clear_sky(belfry, :belfry) { return storeys }
  }

  none
}

// ## Raising a tower

// A tap for a tower that's on one asks for it to be raised.
pub fn asks_for_raise(town: Town, kind: PublicWork?, wish: Spot) -> Bool {
  kind == some(:tower) and town.layout.pieces.get(wish)?.is_storey() == true
}

// The new belfry for the tower that this storey is part of.
pub fn raise_from(town: Town, storey: Spot) -> Placement {
  claim result.piece == :belfry and result.spot.x == storey.x
  claim if asks_for_raise(town, :tower, storey) and meaning.has_whole_towers(town.layout) {
    meaning.is_raise(town.layout, result.spot, :belfry)
  }

  var spot = storey
  while town.layout.pieces.get(spot)?.is_storey() == true {
    invariant spot == storey
      or meaning.piece_at(town.layout, spot.x, spot.y - 1) is some(:gateway | :shaft | :belfry)

    spot = spot.above()
  }

  Placement { spot, piece: :belfry }
}

// A tower that's as tall as it can be says so. Otherwise its new belfry is only refused by a sky or
// a window that it would harm, or for want of stone.
pub spec fn answers_raise(answer: Objection?, town: Town, top: Spot) -> Bool {
  if top.y >= 32 or meaning.is_too_high(town.layout, top, :belfry) {
    return answer == some(:too_tall)
  }

  objection = answer else return is_lawful(town, top, :belfry, [])
  objection is :covers(_) | :shades(_) | :no_stone and is_fair(objection, town, top, :belfry, [])
}

pub fn objection_to_raise(town: Town, storey: Spot) -> Objection? {
  spec top = raise_from(town, storey).spot
  claim if meaning.is_raise(town.layout, top, :belfry) { answers_raise(result, town, top) }

  raise = raise_from(town, storey)
  proof a_raise_sees_the_sea(town, raise.spot)
  objection = try town.objection(raise.spot, raise.piece, [])
  if objection == :out_of_town { :too_tall } else { objection }
}
