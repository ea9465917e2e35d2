// What the plan for a home or a work has to look like, for the claims, and why such a plan fits the
// queue. Nothing here runs, and it mustn't be merged with the code that makes the plans.
import ../rules/grid { Spot }
import ../rules/pieces { Piece }
import ../rules/town { Town }
import ./courtesy { is_possible }
import ./orders { PublicWork }
import ./plans { Placement, is_street }
import ./queue { finishes_towers, has_door, raises_a_tower }

pub spec fn squares_apart(a: Spot, b: Spot) -> Int {
  max(a.x - b.x, b.x - a.x) + max(a.y - b.y, b.y - a.y)
}

// ## Homes

// The plan ends with the family's first room, which has a door and a window, after some street.
pub spec fn is_home_near(plan: [Placement], family: Int, wish: Spot, within: Int) -> Bool {
  plan.last() is some(Placement { spot, piece: :room(room) })
    and room.family == family
    and room.door is not none
    and room.window is not none
    and squares_apart(spot, wish) <= within
    and is_street(plan[..plan.size - 1])
}

pub proof fn home_has_one_door(plan: [Placement], family: Int, wish: Spot, within: Int) {
  require is_home_near(plan, family, wish, within)
  claim plan.count(has_door) == 1
}

// ## Works

// The plan is some stairs and arches, and then one whole piazza or tower at the site.
pub spec fn is_work_at(plan: [Placement], kind: PublicWork, site: Spot) -> Bool {
  last = plan.last() else return false
  height = last.spot.y - site.y
  (if kind == :piazza { height == 0 } else { 4 <= height <= 11 })
    and height < plan.size
    and every k, placement in plan {
      level = k - (plan.size - 1 - height)
      if level < 0 {
        placement.piece is :arch | :half_arch(_) | :stair
      } else {
        placement.spot.x == site.x
          and placement.spot.y == site.y + level
          and placement.piece
            == if kind == :piazza {
              Piece.piazza
            } else if level == 0 {
              Piece.gateway
            } else if level < height {
              Piece.shaft
            } else {
              Piece.belfry
            }
      }
    }
}

pub spec fn is_work_near(plan: [Placement], kind: PublicWork, wish: Spot, within: Int) -> Bool {
  any site: Spot {
    squares_apart(site, wish) <= within and is_work_at(plan, kind, site)
  }
}

pub proof fn work_has_no_door(plan: [Placement], kind: PublicWork, wish: Spot, within: Int) {
  require is_work_near(plan, kind, wish, within)
  claim plan.count(has_door) == 0
}

// An order's tower is whole, and stands on its own gateway.
pub proof fn work_is_whole(
  town: Town,
  plan: [Placement],
  kind: PublicWork,
  wish: Spot,
  within: Int,
) {
  require is_work_near(plan, kind, wish, within), is_possible(town, plan)
  claim finishes_towers(plan) and not raises_a_tower(town, plan)
}
