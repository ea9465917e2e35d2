// Decides what's built next. It only proposes, and the town's law has the last word.
import random { Rng }
import ../rules/grid { Spot }
import ../rules/town { Town }
import ./sites { Site }
import ./survey { Survey, Work, stone_for }
import ./ways { Way, Ways }

// What a family would pay, in steps, to live one square nearer to the heart of the town.
const distance_price = 7

// What a newcomer pays to make the main street go another way.
const street_toll = 120

// Families' tastes differ, by up to this many steps.
const whim = 30

// Nothing can be built on a terrace, so a low one would leave a hole in the town.
const min_terrace_storey = 4

// What's known of the town as it stands. `street` is the way by which the town will go on inland.
pub type Planner { town: read Town, survey: Survey, ways: Ways, street: Way }

pub fn Planner.new(town: Town) -> Planner {
  survey = Survey(town)
  ways = Ways(survey)
  Planner { town, street: ways.onward(), survey, ways }
}

// A newcomer's first room, at the cheapest site that harms nobody.
pub fn Planner.home(self, family: Int, heart: Spot, edit rng: Rng) -> List<Work>? {
  var choices = sites.for_home(@survey, @ways, family)
  for edit site in choices {
    site.cost += distance(site.spot, heart) * distance_price + rng.below(whim)
    if site.hinders(@street) { site.cost += street_toll }
  }

  @first_courteous(choices.sorted_by(site => site.cost))
}

// A first room as near to `wish` as it can be, whatever that costs.
pub fn Planner.home_near(self, family: Int, wish: Spot, within: Int) -> List<Work>? {
  near = @sites_near(family, wish, within)
  @first_courteous(near.sorted_by(site => (distance(site.spot, wish), site.cost)))
}

// Whether there are sites for a first room there, but each takes more stone than is left.
pub fn Planner.lacks_stone_near(self, family: Int, wish: Spot, within: Int) -> Bool {
  plans = @sites_near(family, wish, within).filter_map(site => site.works(@survey, @ways, @street))
  not plans.is_empty() and plans.all(works => stone_for(works) > @town.quarry)
}

fn Planner.sites_near(self, family: Int, wish: Spot, within: Int) -> List<Site> {
  sites.for_home(@survey, @ways, family).filter(site => distance(site.spot, wish) <= within)
}

pub fn Planner.extension(self, family: Int, edit rng: Rng) -> List<Work>? {
  var choices = sites.for_extension(@survey, family).filter(site => not site.hinders(@street))
  for edit site in choices { site.cost += rng.below(whim) }
  @first_courteous(choices.sorted_by(site => site.cost))
}

// A terrace on one of the family's roofs.
pub fn Planner.terrace(self, family: Int) -> List<Work>? {
  for spot, piece in @town.layout.pieces {
    if piece.family() != family or not @survey.is_free(spot.above()) { continue }
    if @survey.storey(spot) < min_terrace_storey { continue }
    works: List<Work> = [Work { spot: spot.above(), piece: :terrace }]
    if @is_courteous(works) { return works }
  }

  none
}

fn distance(a: Spot, b: Spot) -> Int { (a.x - b.x).abs() + (a.y - b.y).abs() }

fn Planner.first_courteous(self, choices: [Site]) -> List<Work>? {
  for site in choices {
    works = site.works(@survey, @ways, @street) else continue
    if @is_courteous(works) { return works }
  }

  none
}

// Tries the works on a copy of the town. The law only protects those who are here already, so this
// also refuses to wall off the rest of the hill from those who are still to come.
fn Planner.is_courteous(self, works: [Work]) -> Bool {
  if stone_for(works) > @town.quarry { return false }
  var trial: Town = copy @town
  for work in works {
    carry_out(edit trial, work) catch _ { return false }
  }

  Ways(Survey(trial)).reach() * 10 >= @ways.reach() * 8
}

// Builds one piece. A door claims the shortest route that can be walked today.
pub fn carry_out(edit town: Town, work: Work) {
  side = work.piece.door() else return town.build(work.spot, work.piece)
  way = Ways(Survey(town), may_build: false).way_from(work.spot.beside(side))
  town.build(work.spot, work.piece, route: way?.spots else [])
}
