// Decides what's built next. It only proposes, and the town's law has the last word.
import random { Rng }
import ../rules/grid { Spot }
import ../rules/layout { doorstep, sky }
import ../rules/town { Town, is_lawful }
import ./orders { PublicWork, is_work_at }
import ./queue { finishes_towers, has_door, has_no_storey, is_queue, raises_a_tower, queues_join }
import ./sites { Site }
import ./plans { Placement, is_street, stone_for }
import ./survey { Survey }
import ./ways { Way, Ways }

// What a family would pay, in steps, to live one square nearer to the heart of the town.
const distance_price = 7

// What a newcomer pays to make the main street go another way.
const street_toll = 120

// Families' tastes differ, by up to this many steps.
const whim = 30

// Nothing can be built on a terrace, so a low one would leave a hole in the town.
const min_terrace_storey = 4

// No project may cut off the way to this column.
const summit_column = 44

// What's known of the town as it stands. `street` is the way by which the town will go on inland.
pub type Planner { pub readonly town: read Town, survey: Survey, ways: Ways, street: Way }
  claim identical(@ways, Ways(Survey(@town)))

pub fn Planner.new(town: Town) -> Planner {
  claim identical(result.town, town)

  survey = Survey(town)
  ways = Ways(survey)
  Planner { town, street: ways.onward(), survey, ways }
}

// A site that a family is weighing up. The nearer bid wins, and after that the cheaper.
data Bid { site: Site, price: Int, distance: Int = 0 }

// A site for a public work, with all that it would take.
data Offer { site: Spot, plan: List<Placement> }

fn with_whims(take bids: List<Bid>, edit rng: Rng) -> List<Bid> {
  claim result.size == old bids.size
  claim every k, bid in old bids {
    identical(result[k].site, bid.site)
      and result[k].distance == bid.distance
      and 0 <= result[k].price - bid.price < whim
  }

  for edit bid in bids { bid.price += rng.below(whim) }
  bids
}

pub spec fn squares_apart(a: Spot, b: Spot) -> Int {
  max(a.x - b.x, b.x - a.x) + max(a.y - b.y, b.y - a.y)
}

// What a newcomer would pay for a site, before any whim.
spec fn Planner.price_of(self, site: Site, heart: Spot) -> Int {
  site.cost + 7 * squares_apart(site.spot, heart) + (if site.hinders(@street) { 120 } else { 0 })
}

// A newcomer's first room, at the cheapest site that harms nobody.
pub fn Planner.home(self, family: Int, heart: Spot, edit rng: Rng) -> List<Placement>? {
  spec offered = sites.for_home(@survey, @ways, family)
  claim (result is none) == every site in offered { @plan_for(site) is none }

  // No other courteous site is cheaper by 30 steps or more, which is beyond any whim.
  claim if result is some(plan) {
    any site in offered {
      @plan_for(site) == plan and every other in offered {
        @plan_for(other) is none or @price_of(site, heart) < @price_of(other, heart) + 30
      }
    }
  }

  bids = sites.for_home(@survey, @ways, family).map(site => {
    toll = if site.hinders(@street) { street_toll } else { 0 }
    Bid { site, price: site.cost + site.spot.distance_to(heart) * distance_price + toll }
  })

  @best_courteous(with_whims(bids, edit rng))
}

// The plan ends with the family's first room, which has a door and a window, after some street.
pub spec fn is_home_near(plan: [Placement], family: Int, wish: Spot, within: Int) -> Bool {
  plan.last() is some(Placement { spot, piece: :room(room) })
    and room.family == family
    and room.door is not none
    and room.window is not none
    and squares_apart(spot, wish) <= within
    and is_street(plan[..plan.size - 1])
}

pub proof fn home_has_one_door(plan: [Placement], family: Int, wish: Spot, within: Int) {
  require is_home_near(plan, family, wish, within)
  claim plan.count(has_door) == 1
}

// A first room as near to `wish` as it can be, whatever that costs.
pub fn Planner.home_near(self, family: Int, wish: Spot, within: Int) -> List<Placement>? {
  spec near =
    sites.for_home(@survey, @ways, family).filter(site => squares_apart(site.spot, wish) <= within)
  claim (result is none) == every site in near { @plan_for(site) is none }

  claim if result is some(plan) { is_home_near(plan, family, wish, within) }

  // No other courteous site is nearer, or as near and cheaper.
  claim if result is some(plan) {
    any site in near {
      @plan_for(site) == plan and every other in near {
        @plan_for(other) is none
          or (squares_apart(site.spot, wish), site.cost)
            <= (squares_apart(other.spot, wish), other.cost)
      }
    }
  }

  choices = @sites_near(family, wish, within)
  @best_courteous(choices.map(site => Bid {
    site,
    price: site.cost,
    distance: site.spot.distance_to(wish),
  }))
}

// Whether there are sites for a first room there, but each takes more stone than is left.
pub fn Planner.lacks_stone_near(self, family: Int, wish: Spot, within: Int) -> Bool {
  plans = @sites_near(family, wish, within).filter_map(site => site.plan(@survey, @ways, @street))
  not plans.is_empty() and plans.all(plan => stone_for(plan) > @town.quarry)
}

fn Planner.sites_near(self, family: Int, wish: Spot, within: Int) -> List<Site> {
  sites.for_home(@survey, @ways, family).filter(site => site.spot.distance_to(wish) <= within)
}

// A public work as near to `wish` as it can be, and then for as little stone.
pub fn Planner.work_near(self, kind: PublicWork, wish: Spot, within: Int) -> List<Placement>? {
  spec offered = @offers(kind, wish, within)
  claim (result is none) == every offer in offered { not @is_courteous(offer.plan) }
  claim if result is some(plan) {
    is_possible(@town, plan) and is_work_near(plan, kind, wish, within)
  }

  // No other courteous site is nearer, or as near and cheaper.
  claim if result is some(plan) {
    any offer in offered {
      offer.plan == plan and @is_courteous(plan) and every other in offered {
        not @is_courteous(other.plan)
          or (squares_apart(offer.site, wish), stone_for(plan))
            <= (squares_apart(other.site, wish), stone_for(other.plan))
      }
    }
  }

  choices = @offers(kind, wish, within)
  for offer in choices.sorted_by(offer => (offer.site.distance_to(wish), stone_for(offer.plan))) {
    if @is_courteous(offer.plan) { return offer.plan }
  }

  none
}

pub spec fn is_work_near(plan: [Placement], kind: PublicWork, wish: Spot, within: Int) -> Bool {
  any site: Spot {
    squares_apart(site, wish) <= within and is_work_at(plan, kind, site)
  }
}

pub proof fn work_has_no_door(plan: [Placement], kind: PublicWork, wish: Spot, within: Int) {
  require is_work_near(plan, kind, wish, within)
  claim plan.count(has_door) == 0
}

// An order's tower is whole, and stands on its own gateway.
pub proof fn work_is_whole(
  town: Town,
  plan: [Placement],
  kind: PublicWork,
  wish: Spot,
  within: Int,
) {
  require is_work_near(plan, kind, wish, within), is_possible(town, plan)
  claim finishes_towers(plan) and not raises_a_tower(town, plan)
}

// Whether there are sites for the work there, but each takes more stone than is left.
pub fn Planner.lacks_stone_for(self, kind: PublicWork, wish: Spot, within: Int) -> Bool {
  choices = @offers(kind, wish, within)
  not choices.is_empty() and choices.all(offer => stone_for(offer.plan) > @town.quarry)
}

fn Planner.offers(self, kind: PublicWork, wish: Spot, within: Int) -> List<Offer> {
  claim every offer in result {
    squares_apart(offer.site, wish) <= within and is_work_at(offer.plan, kind, offer.site)
  }

  var found = List<Offer>()
  for y in wish.y - within..=wish.y + within {
    for x in wish.x - within..=wish.x + within {
      site = Spot { x, y }
      if site.distance_to(wish) > within { continue }
      plan = orders.plan_at(kind, site, @town.layout, @survey, @ways, @street) else continue
      found.push(Offer { site, plan })
    }
  }

  found
}

// One more room for a family, at the cheapest site that harms nobody and is off the main street.
pub fn Planner.extension(self, family: Int, edit rng: Rng) -> List<Placement>? {
  spec offered = sites.for_extension(@survey, family).filter(site => not site.hinders(@street))
  claim (result is none) == every site in offered { @plan_for(site) is none }
  claim if result is some(plan) {
    any site in offered {
      @plan_for(site) == plan
        and every other in offered { @plan_for(other) is none or site.cost < other.cost + 30 }
    }
  }

  choices = sites.for_extension(@survey, family).filter(site => not site.hinders(@street))
  @best_courteous(with_whims(choices.map(site => Bid { site, price: site.cost }), edit rng))
}

// A terrace on one of the family's roofs.
pub fn Planner.terrace(self, family: Int) -> List<Placement>? {
  claim if result is some(plan) { is_possible(@town, plan) and has_no_storey(plan) }

  for spot, piece in @town.layout.pieces {
    if piece.family() != family or not @survey.is_free(spot.above()) { continue }
    if @survey.storey(spot) < min_terrace_storey { continue }
    plan: List<Placement> = [Placement { spot: spot.above(), piece: :terrace }]
    if @is_courteous(plan) { return plan }
  }

  none
}

fn Planner.best_courteous(self, bids: [Bid]) -> List<Placement>? {
  claim (result is none) == every bid in bids { @plan_for(bid.site) is none }
  claim if result is some(plan) {
    any bid in bids {
      @plan_for(bid.site) == plan and every other in bids {
        @plan_for(other.site) is none or (bid.distance, bid.price) <= (other.distance, other.price)
      }
    }
  }

  for bid in bids.sorted_by(bid => (bid.distance, bid.price)) {
    if @plan_for(bid.site) is some(plan) { return plan }
  }

  none
}

// All that has to be built for a site, if that's courteous.
pub fn Planner.plan_for(self, site: Site) -> List<Placement>? {
  claim if result is some(plan) { site.is_built_by(plan) and is_possible(@town, plan) }

  plan = try site.plan(@survey, @ways, @street)
  if @is_courteous(plan) { plan } else { none }
}

// Tries the plan on a copy of the town. The law only protects those who are here already, so this
// also refuses to wall off the rest of the hill from those who are still to come.
fn Planner.is_courteous(self, plan: [Placement]) -> Bool {
  claim if result {
    town_after(@town, plan) is some(after) and keeps_way_to_summit(after, @town)
  }

  if stone_for(plan) > @town.quarry { return false }
  trial = town_after(@town, plan) else return false
  ways_after = Ways(Survey(trial))
  if loses_summit(@ways, ways_after) { return false }

  // Nor may a site cut off more than a fifth of the squares that there's a way to. Nothing can ever
  // stand above a work's sky, but that's air and not the rest of the hill.
  open_air = @ways.reach_above(plan.flat_map(placement => sky(placement.spot, placement.piece)))
  ways_after.reach() * 10 >= (@ways.reach() - open_air) * 8
}

fn loses_summit(before: Ways, after: Ways) -> Bool {
  before.gets_to(summit_column) and not after.gets_to(summit_column)
}

// A raise only frees squares, but that can change which way to each one the search keeps.
pub fn raise_loses_summit(town: Town, raise: Placement) -> Bool {
  claim result
    == (town_after(town, [raise]) is some(after) and not keeps_way_to_summit(after, town))

  raised = town_after(town, [raise]) else return false
  loses_summit(Ways(Survey(town)), Ways(Survey(raised)))
}

// If stairs and arches could bring people to column 44 in the earlier town, they still can.
pub spec fn keeps_way_to_summit(later: Town, earlier: Town) -> Bool {
  Ways(Survey(later)).gets_to(44) or not Ways(Survey(earlier)).gets_to(44)
}

// There's something to build, the law has accepted it on a copy of this town, and it cuts nobody
// off from the summit.
pub spec fn is_possible(town: Town, plan: [Placement]) -> Bool {
  not plan.is_empty() and town_after(town, plan) is some(after) and keeps_way_to_summit(after, town)
}

spec fn is_lawful_belfry(town: Town, plan: [Placement]) -> Bool {
  plan is [only] and only.piece == :belfry and is_lawful(town, only.spot, :belfry, [])
}

// The town as it would be with the plan built, or none if the law objects to a piece.
pub fn town_after(town: Town, plan: [Placement]) -> Town? {
  claim if result is some(after) { is_queue(town, plan, after) }
  claim if is_lawful_belfry(town, plan) { result is not none }

  var trial: Town = copy town
  for k, placement in plan {
    // The pieces so far are a queue that leads from the town to the trial.
    invariant is_queue(town, plan[..k], trial)
    invariant k > 0 or identical(trial, town)

    spec before = trial
    carry_out(edit trial, placement) catch _ { return none }
    proof queues_join(town, plan[..k], before, [placement], trial)
  }

  trial
}

// Builds one piece. A door or a work claims the shortest route that can be walked today.
fn carry_out(edit town: Town, placement: Placement) {
  claim if succeeds { is_queue(old town, [placement], town) }
  claim if placement.piece == :belfry {
    succeeds == is_lawful(old town, placement.spot, placement.piece, [])
  }

  start = doorstep(placement.spot, placement.piece)
    else return town.build(placement.spot, placement.piece)
  way = Ways(Survey(town), may_build: false).way_from(start)
  town.build(placement.spot, placement.piece, route: way?.spots else [])
}
