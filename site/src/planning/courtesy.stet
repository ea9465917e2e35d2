// The law only protects those who are here already. This also refuses to wall off the rest of the
// hill from those who are still to come.
import ../rules/layout { sky }
import ../rules/town { Town }
import ./plans { Placement, stone_for }
import ./survey { Survey }
import ./trial { town_after }
import ./ways { Ways }

// No project may cut off the way to this column.
const summit_column = 44

// Nor may a site cut off more than this share of the squares that there's a way to.
const most_percent_lost = 20

pub type Verdict = courteous | unlawful | loses_summit | loses_much_of_hill

// Tries any project on a copy of the town, whose `ways` the caller has searched already.
pub fn judge(town: Town, ways: Ways, plan: [Placement]) -> Verdict {
  proved require identical(ways, Ways(Survey(town)))
  claim if result == :courteous {
    town_after(town, plan) is some(after) and keeps_way_to_summit(after, town)
  }

  claim (result == :loses_summit)
    == (town_after(town, plan) is some(after) and not keeps_way_to_summit(after, town))

  if stone_for(plan) > town.quarry { return :unlawful }
  later = Ways(Survey(town_after(town, plan) else return :unlawful))
  if ways.gets_to(summit_column) and not later.gets_to(summit_column) { return :loses_summit }
  if loses_much_of_hill(ways, later, plan) { :loses_much_of_hill } else { :courteous }
}

fn loses_much_of_hill(earlier: Ways, later: Ways, plan: [Placement]) -> Bool {
  // This rule is for choosing among sites, and a raise, which is a belfry alone, has no choice.
  if plan is [only] and only.piece == :belfry { return false }

  // Nothing can ever stand above a work's sky, but that's air and not the rest of the hill.
  skies = plan.flat_map(placement => sky(placement.spot, placement.piece))
  hill = earlier.reach() - earlier.reach_above(skies)
  lost = hill - later.reach()
  lost * 100 > hill * most_percent_lost
}

// If stairs and arches could bring people to column 44 in the earlier town, they still can.
pub spec fn keeps_way_to_summit(later: Town, earlier: Town) -> Bool {
  Ways(Survey(later)).gets_to(44) or not Ways(Survey(earlier)).gets_to(44)
}

// There's something to build, the law has accepted it on a copy of this town, and it cuts nobody
// off from the summit.
pub spec fn is_possible(town: Town, plan: [Placement]) -> Bool {
  not plan.is_empty() and town_after(town, plan) is some(after) and keeps_way_to_summit(after, town)
}
