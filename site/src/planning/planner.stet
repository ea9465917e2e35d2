// Prices the sites for a project, and chooses among them. It only proposes, and the town's law has
// the last word.
import random { Rng }
import ../rules/grid { Spot }
import ../rules/town { Objection, Town }
import ./courtesy { is_possible, keeps_way_to_summit }
import ./orders { PublicWork }
import ./plans { Placement, stone_for }
import ./queue { has_no_storey }
import ./shapes { is_home_near, is_work_at, is_work_near, squares_apart }
import ./sites { Site }
import ./survey { Survey }
import ./trial { town_after }
import ./ways { Way, Ways }

// What a family would pay, in steps, to live one square nearer to the heart of the town.
const distance_price = 7

// What a newcomer pays to make the main street go another way.
const street_toll = 120

// Families' tastes differ, by up to this many steps.
const whim = 30

// Nothing can be built on a terrace, so a low one would leave a hole in the town.
const min_terrace_storey = 4

// What's known of the town as it stands. `street` is the way by which the town will go on inland.
pub type Planner { pub readonly town: read Town, survey: Survey, ways: Ways, street: Way }
  claim identical(@ways, Ways(Survey(@town)))

pub fn Planner.new(town: Town) -> Planner {
  claim identical(result.town, town)

  survey = Survey(town)
  ways = Ways(survey)
  Planner { town, street: ways.onward(), survey, ways }
}

// A site that a family is weighing up. The nearer bid wins, and after that the cheaper.
data Bid { site: Site, price: Int, distance: Int = 0 }

// A site for a public work, with all that it would take.
data Offer { site: Spot, plan: List<Placement> }

// ## The town's own projects

// What a newcomer would pay for a site, before any whim.
spec fn Planner.price_of(self, site: Site, heart: Spot) -> Int {
  site.cost + 7 * squares_apart(site.spot, heart) + (if site.hinders(@street) { 120 } else { 0 })
}

// A newcomer's first room, at the cheapest site that harms nobody.
pub fn Planner.home(self, family: Int, heart: Spot, edit rng: Rng) -> List<Placement>? {
  spec offered = sites.for_home(@survey, @ways, family)
  claim (result is none) == every site in offered { @plan_for(site) is none }

  // No other courteous site is cheaper by 30 steps or more, which is beyond any whim.
  claim if result is some(plan) {
    any site in offered {
      @plan_for(site) == plan and every other in offered {
        @plan_for(other) is none or @price_of(site, heart) < @price_of(other, heart) + 30
      }
    }
  }

  bids = sites.for_home(@survey, @ways, family).map(site => {
    toll = if site.hinders(@street) { street_toll } else { 0 }
    Bid { site, price: site.cost + site.spot.distance_to(heart) * distance_price + toll }
  })

  @best_courteous(with_whims(bids, edit rng))
}

// One more room for a family, at the cheapest site that harms nobody and is off the main street.
pub fn Planner.extension(self, family: Int, edit rng: Rng) -> List<Placement>? {
  spec offered = sites.for_extension(@survey, family).filter(site => not site.hinders(@street))
  claim (result is none) == every site in offered { @plan_for(site) is none }
  claim if result is some(plan) {
    any site in offered {
      @plan_for(site) == plan
        and every other in offered { @plan_for(other) is none or site.cost < other.cost + 30 }
    }
  }

  choices = sites.for_extension(@survey, family).filter(site => not site.hinders(@street))
  @best_courteous(with_whims(choices.map(site => Bid { site, price: site.cost }), edit rng))
}

// A terrace on one of the family's roofs.
pub fn Planner.terrace(self, family: Int) -> List<Placement>? {
  claim if result is some(plan) { is_possible(@town, plan) and has_no_storey(plan) }

  for spot, piece in @town.layout.pieces {
    if piece.family() != family or not @survey.is_free(spot.above()) { continue }
    if @survey.storey(spot) < min_terrace_storey { continue }
    plan: List<Placement> = [Placement { spot: spot.above(), piece: :terrace }]
    if @is_courteous(plan) { return plan }
  }

  none
}

fn with_whims(take bids: List<Bid>, edit rng: Rng) -> List<Bid> {
  claim result.size == old bids.size
  claim every k, bid in old bids {
    identical(result[k].site, bid.site)
      and result[k].distance == bid.distance
      and 0 <= result[k].price - bid.price < whim
  }

  for edit bid in bids { bid.price += rng.below(whim) }
  bids
}

// ## Projects that a tap asks for

// A first room as near to `wish` as it can be, whatever that costs.
pub fn Planner.home_near(self, family: Int, wish: Spot, within: Int) -> List<Placement>? {
  spec near =
    sites.for_home(@survey, @ways, family).filter(site => squares_apart(site.spot, wish) <= within)
  claim (result is none) == every site in near { @plan_for(site) is none }

  claim if result is some(plan) { is_home_near(plan, family, wish, within) }

  // No other courteous site is nearer, or as near and cheaper.
  claim if result is some(plan) {
    any site in near {
      @plan_for(site) == plan and every other in near {
        @plan_for(other) is none
          or (squares_apart(site.spot, wish), site.cost)
            <= (squares_apart(other.spot, wish), other.cost)
      }
    }
  }

  choices = @sites_near(family, wish, within)
  @best_courteous(choices.map(site => Bid {
    site,
    price: site.cost,
    distance: site.spot.distance_to(wish),
  }))
}

fn Planner.sites_near(self, family: Int, wish: Spot, within: Int) -> List<Site> {
  sites.for_home(@survey, @ways, family).filter(site => site.spot.distance_to(wish) <= within)
}

// A public work as near to `wish` as it can be, and then for as little stone.
pub fn Planner.work_near(self, kind: PublicWork, wish: Spot, within: Int) -> List<Placement>? {
  spec offered = @offers(kind, wish, within)
  claim (result is none) == every offer in offered { not @is_courteous(offer.plan) }
  claim if result is some(plan) {
    is_possible(@town, plan) and is_work_near(plan, kind, wish, within)
  }

  // No other courteous site is nearer, or as near and cheaper.
  claim if result is some(plan) {
    any offer in offered {
      offer.plan == plan and @is_courteous(plan) and every other in offered {
        not @is_courteous(other.plan)
          or (squares_apart(offer.site, wish), stone_for(plan))
            <= (squares_apart(other.site, wish), stone_for(other.plan))
      }
    }
  }

  choices = @offers(kind, wish, within)
  for offer in choices.sorted_by(offer => (offer.site.distance_to(wish), stone_for(offer.plan))) {
    if @is_courteous(offer.plan) { return offer.plan }
  }

  none
}

fn Planner.offers(self, kind: PublicWork, wish: Spot, within: Int) -> List<Offer> {
  claim every offer in result {
    squares_apart(offer.site, wish) <= within and is_work_at(offer.plan, kind, offer.site)
  }

  var found = List<Offer>()
  for y in wish.y - within..=wish.y + within {
    for x in wish.x - within..=wish.x + within {
      site = Spot { x, y }
      if site.distance_to(wish) > within { continue }
      plan = orders.plan_at(kind, site, @town.layout, @survey, @ways, @street) else continue
      found.push(Offer { site, plan })
    }
  }

  found
}

// Why `home_near` found nothing.
pub fn Planner.why_no_home(self, family: Int, wish: Spot, within: Int) -> Objection {
  near = @sites_near(family, wish, within)
  @why_none_of(near.filter_map(site => stone_for(try site.plan(@survey, @ways, @street))))
}

// Why `work_near` found nothing.
pub fn Planner.why_no_work(self, kind: PublicWork, wish: Spot, within: Int) -> Objection {
  @why_none_of(@offers(kind, wish, within).map(offer => stone_for(offer.plan)))
}

// The quarry is to blame only if there were sites, and each of them takes more blocks than are
// left.
fn Planner.why_none_of(self, blocks: [Int]) -> Objection {
  if blocks.min() is some(fewest) and fewest > @town.quarry { :no_stone } else { :no_site }
}

// ## Trying the sites

fn Planner.best_courteous(self, bids: [Bid]) -> List<Placement>? {
  claim (result is none) == every bid in bids { @plan_for(bid.site) is none }
  claim if result is some(plan) {
    any bid in bids {
      @plan_for(bid.site) == plan and every other in bids {
        @plan_for(other.site) is none or (bid.distance, bid.price) <= (other.distance, other.price)
      }
    }
  }

  for bid in bids.sorted_by(bid => (bid.distance, bid.price)) {
    if @plan_for(bid.site) is some(plan) { return plan }
  }

  none
}

// All that has to be built for a site, if that's courteous.
pub fn Planner.plan_for(self, site: Site) -> List<Placement>? {
  claim if result is some(plan) { site.is_built_by(plan) and is_possible(@town, plan) }

  plan = try site.plan(@survey, @ways, @street)
  if @is_courteous(plan) { plan } else { none }
}

fn Planner.is_courteous(self, plan: [Placement]) -> Bool {
  claim if result {
    town_after(@town, plan) is some(after) and keeps_way_to_summit(after, @town)
  }

  courtesy.judge(@town, @ways, plan) == :courteous
}
