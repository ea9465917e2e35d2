// Builds a plan on a copy of a town, to see whether the law accepts it and what it would leave.
import ../rules/layout { doorstep }
import ../rules/town { Town, is_lawful }
import ./plans { Placement }
import ./queue { is_queue, queues_join }
import ./survey { Survey }
import ./ways { Ways }

// The town as it would be with the plan built, or none if the law objects to a piece.
pub fn town_after(town: Town, plan: [Placement]) -> Town? {
  claim if result is some(after) { is_queue(town, plan, after) }
  claim if is_lawful_belfry(town, plan) { result is not none }

  var trial: Town = copy town
  for k, placement in plan {
    // The pieces so far are a queue that leads from the town to the trial.
    invariant is_queue(town, plan[..k], trial)
    invariant k > 0 or identical(trial, town)

    spec before = trial
    carry_out(edit trial, placement) catch _ { return none }
    proof queues_join(town, plan[..k], before, [placement], trial)
  }

  trial
}

spec fn is_lawful_belfry(town: Town, plan: [Placement]) -> Bool {
  plan is [only] and only.piece == :belfry and is_lawful(town, only.spot, :belfry, [])
}

// Builds one piece. A door or a work claims the shortest route that can be walked today.
fn carry_out(edit town: Town, placement: Placement) {
  claim if succeeds { is_queue(old town, [placement], town) }
  claim if placement.piece == :belfry {
    succeeds == is_lawful(old town, placement.spot, placement.piece, [])
  }

  start = doorstep(placement.spot, placement.piece)
    else return town.build(placement.spot, placement.piece)
  way = Ways(Survey(town), may_build: false).way_from(start)
  town.build(placement.spot, placement.piece, route: way?.spots else [])
}
