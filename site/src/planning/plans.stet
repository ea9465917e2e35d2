// A plan is a list of pieces, in the order to build them.
import ../rules/grid { Spot }
import ../rules/pieces { Piece, stone_in }

// One piece, and where it goes.
pub data Placement { spot: Spot, piece: Piece }

pub spec fn is_street(plan: [Placement]) -> Bool {
  every placement in plan { placement.piece is :arch | :half_arch(_) | :stair }
}

pub fn stone_for(plan: [Placement]) -> Int { plan.sum(placement => stone_in(placement.piece)) }
