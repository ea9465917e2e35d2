// The places where a public work might go, and all that would have to be built for each.
import ../rules/grid { Side, Spot }
import ../rules/layout { Layout, most_storeys }
import ../rules/meaning
import ../rules/pieces { Piece, stone_in }
import ../rules/town { Objection, Town }
import ./plans { Placement, is_street }
import ./shapes { is_work_at }
import ./survey { Survey }
import ./ways { Way, Ways }

pub type PublicWork = piazza | tower

const fewest_storeys = 5

// Why an order is refused at this square, before any site is looked for. A route is no objection,
// and only a piazza's sky is one to a piazza.
pub fn objection_at(town: Town, kind: PublicWork, wish: Spot) -> Objection? {
  spec by_law = town.objection(wish, if kind == :piazza { :piazza } else { :gateway }, [])
  claim if by_law is some(:out_of_town | :taken | :covers(_) | :shades(_)) {
    result == by_law
  } else if town.quarry < (if kind == :piazza { 12 } else { 20 }) {
    result == some(:no_stone)
  } else {
    result is none
  }

  (base, pieces) = if kind == :piazza { (Piece.piazza, 1) } else { (Piece.gateway, fewest_storeys) }
  objection = town.objection(wish, base, [])
  if objection is some(:out_of_town | :taken | :covers(_) | :shades(_)) { return objection }
  if stone_in(base) * pieces > town.quarry { :no_stone } else { none }
}

// All that has to be built for a work at this site, if it has space there, whatever stone it takes.
pub fn plan_at(
  kind: PublicWork,
  site: Spot,
  layout: Layout,
  survey: Survey,
  ways: Ways,
  street: Way,
) -> List<Placement>? {
  claim if result is some(plan) { is_work_at(plan, kind, site) }

  if not site.is_in_town() { return none }
  approach = try approach_to(kind, site, survey, ways, street)

  // The work's own stairs mustn't be in its sky.
  var after: Layout = copy layout
  for placement in approach { after.pieces[placement.spot] = placement.piece }
  match kind {
    :piazza => approach + try piazza_plan(site, after)
    :tower => approach + try tower_plan(site, after, survey)
  }
}

// The stairs and arches for the way to a site, and for a piazza's other two floors.
fn approach_to(
  kind: PublicWork,
  site: Spot,
  survey: Survey,
  ways: Ways,
  street: Way,
) -> List<Placement>? {
  claim if result is some(plan) { is_street(plan) }

  var plan = (try ways.way_from(site)).plan
  if kind == :piazza {
    for side in Side.all {
      plan += try survey.with_street(plan).footing(site.beside(side))
    }
  }

  street.adapt(plan)
}

fn piazza_plan(middle: Spot, layout: Layout) -> List<Placement>? {
  if layout.pieces.has(middle) or not layout.has_space_for_piazza(middle) { return none }
  if layout.has_clear_sky(middle, :piazza) {
    [Placement { spot: middle, piece: :piazza }]
  } else {
    none
  }
}

fn tower_plan(gateway: Spot, layout: Layout, survey: Survey) -> List<Placement>? {
  storeys = try storeys_for(layout, gateway)
  tower = List.filled_by(storeys, k => Placement {
    spot: Spot { ..gateway, y: gateway.y + k },
    piece: if k == 0 { :gateway } else if k < storeys - 1 { :shaft } else { :belfry },
  })

  is_free = tower.all(storey => {
    square = survey.at(storey.spot)
    layout.is_air(storey.spot) and not square.is_sky and not square.is_well
  })

  if is_free { tower } else { none }
}

// Whether a tower of so many storeys would have its belfry in town, with a clear sky.
spec fn would_see_the_sea(layout: Layout, gateway: Spot, storeys: Int) -> Bool {
  any belfry: Spot {
    belfry.x == gateway.x
      and belfry.y == gateway.y + storeys - 1
      and meaning.is_in_town(belfry)
      and meaning.has_clear_sky(layout, belfry, :belfry)
  }
}

fn storeys_for(layout: Layout, gateway: Spot) -> Int? {
  claim if result is some(storeys) {
    5 <= storeys <= 12 and would_see_the_sea(layout, gateway, storeys)
  }

  claim every fewer in 5..(result else 13) { not would_see_the_sea(layout, gateway, fewer) }

  for storeys in fewest_storeys..=most_storeys {
    belfry = Spot { ..gateway, y: gateway.y + storeys - 1 }
    if belfry.is_in_town() and layout.has_clear_sky(belfry, :belfry) { return storeys }
  }

  none
}
