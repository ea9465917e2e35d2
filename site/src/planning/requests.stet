// What a tap asks the town for.
import ../rules/grid { Spot }
import ../rules/pieces { Room }
import ../rules/town { Objection, Town }
import ./orders { PublicWork }
import ./planner { Planner }
import ./plans { Placement }
import ./raises

// How far from a tap a home or a public work may be. The first family goes as far as it has to.
pub const tap_reach = 2

// A home for a new family or a public work, at or near a square, or one more storey for the tower
// that has this one.
pub type Request = home(Spot) | work(PublicWork, Spot) | raise(Spot)

// All that it would add to a founded town's queue. It's none if it would be refused.
pub fn Request.plan(self, promised: Town) -> List<Placement>? {
  match self {
    :home(wish) => {
      if objection_to_home(promised, wish) is not none { return none }
      Planner(promised).home_near(promised.families, wish, within: tap_reach)
    }
    :work(kind, wish) => {
      if orders.objection_at(promised, kind, wish) is not none { return none }
      Planner(promised).work_near(kind, wish, within: tap_reach)
    }
    :raise(storey) => {
      if raises.objection_to_tap(promised, storey) is not none { return none }
      [raises.raise_from(promised, storey)]
    }
  }
}

// Why a family is refused at this square, before any site is looked for.
pub fn objection_to_home(promised: Town, wish: Spot) -> Objection? {
  objection = try promised.objection(wish, :room(Room { family: promised.families }), [])

  // The family can build its own support.
  if objection == :unsupported { none } else { objection }
}
