// The places where a room might go, and what each would cost.
import ../rules/grid { Side, Spot }
import ../rules/layout { wedge, well }
import ../rules/pieces { Outlook, Room }
import ./plans { Placement, is_street, stone_for }
import ./survey { Survey, spot_of_index, square_count }
import ./ways { Way, Ways, steps_per_block }

// Sky that's claimed already is free, so windows gather around the same light wells.
const sky_price = 14

// A family would rather have a window, unless it would take this much.
const storeroom_price = 36

// A balcony is worth a little more sky than a plain window is.
const balcony_worth = 10

const party_wall_worth = 14

const outlooks = [
  Outlook { side: :left },
  Outlook { side: :right },
  Outlook { side: :left, is_wide: true },
  Outlook { side: :right, is_wide: true },
]

// `cost` is in steps, as a way's is.
pub data Site { spot: Spot, room: Room, cost: Int }

// The sites for a newcomer's first room, which has a door and a window.
pub fn for_home(survey: Survey, ways: Ways, family: Int) -> List<Site> {
  claim every site in result {
    site.room.family == family and site.room.door is not none and site.room.window is not none
  }

  var sites = List<Site>()
  for spot in open_spots(survey) {
    masonry = masonry_cost(survey, spot) else continue
    for door in Side.all {
      access = ways.cost_to(spot.beside(door)) else continue
      for window in outlooks {
        sky = sky_cost(survey, spot, window) else continue
        cost = access + sky + masonry
        sites.push(Site { spot, room: Room { family, window, door }, cost })
      }
    }
  }

  sites
}

// The sites for one more room, above or beside one that the family has.
pub fn for_extension(survey: Survey, family: Int) -> List<Site> {
  claim every site in result { site.room.family == family and site.room.door is none }

  var sites = List<Site>()
  for spot in open_spots(survey) {
    neighbors = [spot.below(), spot.beside(:left), spot.beside(:right)]
    if not neighbors.any(next => survey.at(next).piece?.family() == family) { continue }
    masonry = masonry_cost(survey, spot) else continue
    sites.push(Site { spot, room: Room { family }, cost: masonry + storeroom_price })
    for window in outlooks {
      sky = sky_cost(survey, spot, window) else continue
      sites.push(Site { spot, room: Room { family, window }, cost: masonry + sky })
    }
  }

  sites
}

fn open_spots(survey: Survey) -> List<Spot> {
  List.filled_by(square_count, spot_of_index).filter(
    spot => survey.is_free(spot) and not survey.at(spot).is_path and not survey.at(spot).is_well
  )
}

// The stone for a floor and the work of hoisting, less what party walls save. It's none if the room
// would top a thin tower.
fn masonry_cost(survey: Survey, spot: Spot) -> Int? {
  walls = Side.all.count(side => survey.at(spot.beside(side)).bears_weight())
  storey = survey.storey(spot)
  if storey > 2 and stands_alone(survey, spot.below().below()) { return none }
  stone_for(try survey.footing(spot)) * steps_per_block + storey * storey - walls * party_wall_worth
}

fn stands_alone(survey: Survey, spot: Spot) -> Bool {
  [-2, -1, 1, 2].all(offset => survey.at(Spot { ..spot, x: spot.x + offset }).is_air())
}

// It's none if something already stands in the wedge, or the well has a lid.
fn sky_cost(survey: Survey, room: Spot, window: Outlook) -> Int? {
  squares = wedge(room, window).map(spot => survey.at(spot))
  if not squares.all(square => square.is_air()) { return none }
  if well(room, window).any(spot => survey.at(spot).piece?.is_lid() == true) { return none }
  squares.count(square => not square.is_sky) * sky_price
    - (if window.is_wide { balcony_worth } else { 0 })
}

// Whether the room would stand on the way, or its window forbid a piece that the way needs.
pub fn Site.hinders(self, way: Way) -> Bool {
  if way.spots.has(@spot) { return true }
  sky = @room.window.map(window => wedge(@spot, window)) else []
  way.plan.any(placement => placement.spot == @spot or sky.has(placement.spot))
}

// The plan is some stairs and arches, and then the site's room.
pub spec fn Site.is_built_by(self, plan: [Placement]) -> Bool {
  plan.last() == Placement { spot: @spot, piece: :room(@room) } and is_street(plan[..plan.size - 1])
}

// All that has to be built for the site, ending with its room. It's none if the room would hinder
// its own way home.
pub fn Site.plan(self, survey: Survey, ways: Ways, street: Way) -> List<Placement>? {
  claim if result is some(plan) { @is_built_by(plan) }

  way = if @room.door is some(side) {
    try ways.way_from(@spot.beside(side))
  } else {
    Way { spots: [], plan: [] }
  }

  if @hinders(way) { return none }

  street.adapt(way.plan + (try survey.footing(@spot)))
    + [Placement { spot: @spot, piece: :room(@room) }]
}
