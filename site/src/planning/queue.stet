// Why the law accepts each waiting piece when its turn comes. Nothing here runs.
import ../rules/grid { Spot }
import ../rules/layout { adds }
import ../rules/meaning
import ../rules/pieces { Piece, Room, stone_in }
import ../rules/town { Town, is_lawful, keeps }
import ./plans { Placement }

// The queue is just what the town lacks of the promised one, no piece relies on itself or on one
// that's behind it, and each belfry has its sky until it's raised.
pub spec fn is_queue(town: Town, queue: [Placement], promised: Town) -> Bool {
  keeps(promised, town)
    and (every placement in queue {
      meaning.still_stands(promised.layout, placement.spot, placement.piece)
        and not town.layout.pieces.has(placement.spot)
    })
    and (every spot, _ in promised.layout.pieces {
      town.layout.pieces.has(spot) or any placement in queue { placement.spot == spot }
    })
    and town.quarry == promised.quarry + queue.sum(placement => stone_in(placement.piece))
    and promised.families == town.families + queue.count(has_door)
    and (every j in 0..queue.size {
      every i in 0..j { queue[i].spot != queue[j].spot }
    })
    and (every j in 0..queue.size {
      every i in 0..=j { not relies_on(promised, queue[i], queue[j].spot) }
    })
    and spares_belfries(town, queue)
}

// A belfry that's to be raised has a sky that the promised town doesn't. That's clear when the
// belfry's turn comes, and nothing goes into it before the raise.
spec fn spares_belfries(town: Town, queue: [Placement]) -> Bool {
  (every placement in queue {
    placement.piece != :belfry or meaning.has_clear_sky(town.layout, placement.spot, :belfry)
  })
    and (every j in 0..queue.size {
      every i in 0..j {
        queue[j].piece != :belfry or not hides(queue[i], queue[j].spot)
      }
    })
    and (every spot, piece in town.layout.pieces {
      piece != :belfry or waits_for_raise(queue, spot)
    })
    and every placement in queue {
      placement.piece != :belfry or waits_for_raise(queue, placement.spot)
    }
}

spec fn hides(placement: Placement, belfry: Spot) -> Bool {
  placement.piece != :piazza and meaning.is_in_sky(placement.spot, belfry, :belfry)
}

spec fn raises(placement: Placement, belfry: Spot) -> Bool {
  meaning.would_raise(belfry, :belfry, placement.spot, placement.piece)
}

// The first piece in the queue to go into this belfry's sky is its raise.
spec fn waits_for_raise(queue: [Placement], belfry: Spot) -> Bool {
  every j in 0..queue.size {
    not hides(queue[j], belfry) or any k in 0..=j { raises(queue[k], belfry) }
  }
}

pub spec fn has_door(placement: Placement) -> Bool {
  placement.piece is :room(Room { door: some(_), .. })
}

// Whether what's at that spot holds the piece up, or is a floor of its route.
spec fn relies_on(promised: Town, placement: Placement, spot: Spot) -> Bool {
  (x, y) = (placement.spot.x, placement.spot.y)
  support = if placement.piece is :half_arch(side) {
    (meaning.next_column(x, side), y)
  } else {
    (x, y - 1)
  }

  (spot.x, spot.y) == support
    or (placement.piece == :piazza and x - 1 <= spot.x <= x + 1 and spot.y == y - 1)
    or (promised.routes.get(placement.spot) is some(route)
      and any step in route { (step.x, step.y - 1) == (spot.x, spot.y) })
}

// A piece can't rely on a square that's still empty.
proof fn relies_on_what_stands(town: Town, placement: Placement, spot: Spot) {
  require meaning.still_stands(town.layout, placement.spot, placement.piece),
    meaning.is_air(town.layout, spot)
  claim not relies_on(town, placement, spot)
}

// A belfry that has gone from its square was raised by a piece in the queue.
proof fn was_raised(town: Town, queue: [Placement], promised: Town, belfry: Spot) {
  require is_queue(town, queue, promised), promised.layout.pieces.get(belfry) is some(:shaft)
  require town.layout.pieces.get(belfry) is some(:belfry)
    or queue.has(Placement { spot: belfry, piece: :belfry })
  claim any placement in queue { raises(placement, belfry) }

  prove promised.layout.pieces.get(belfry.above()) is some(:shaft | :belfry)
  prove not town.layout.pieces.has(belfry.above())
  prove any k in 0..queue.size { hides(queue[k], belfry) }
}

pub spec fn has_every_building(town: Town, other: Town) -> Bool {
  every spot, piece in other.layout.pieces {
    if piece is :room(_) | :piazza | :belfry { town.layout.pieces.get(spot) == piece }
  }
}

// A queue that raises no tower leaves every piece as it was.
pub proof fn only_a_raise_moves_a_belfry(town: Town, queue: [Placement], promised: Town) {
  require is_queue(town, queue, promised)
  claim raises_a_tower(town, queue) or has_every_building(promised, town)

  prove every spot, piece in town.layout.pieces {
    promised.layout.pieces.get(spot) == piece or raises_a_tower(town, queue)
  } by {
    if promised.layout.pieces.get(spot) != piece { was_raised(town, queue, promised, spot) }
  }
}

// A queue of one raise adds that storey, and moves no other tower's belfry.
pub proof fn raise_adds_one(town: Town, raise: Placement, promised: Town) {
  require is_queue(town, [raise], promised), meaning.is_raise(town.layout, raise.spot, raise.piece)
  claim adds(town.layout, promised.layout, raise.spot, :belfry)

  prove promised.layout.pieces.get(raise.spot) is some(:belfry)
  prove every spot, piece in town.layout.pieces {
    promised.layout.pieces.get(spot)
      == (if piece == :belfry and raises(raise, spot) { Piece.shaft } else { piece })
  } by {
    if promised.layout.pieces.get(spot) != piece { was_raised(town, [raise], promised, spot) }
  }
}

pub spec fn raises_a_tower(town: Town, queue: [Placement]) -> Bool {
  any placement in queue {
    meaning.is_raise(town.layout, placement.spot, placement.piece)
  }
}

// A belfry is either raised by the pieces ahead, or still there for those behind.
proof fn raise_comes_first(
  town: Town,
  ahead: [Placement],
  middle: Town,
  behind: [Placement],
  promised: Town,
  belfry: Spot,
) {
  require is_queue(town, ahead, middle), is_queue(middle, behind, promised)
  require town.layout.pieces.get(belfry) is some(:belfry)
    or (ahead + behind).has(Placement { spot: belfry, piece: :belfry })
  claim waits_for_raise(ahead + behind, belfry)

  prove waits_for_raise(ahead, belfry)

  if middle.layout.pieces.get(belfry) is some(:shaft) {
    was_raised(town, ahead, middle, belfry)
  } else {
    prove waits_for_raise(behind, belfry)
  }
}

pub proof fn queues_join(
  town: Town,
  ahead: [Placement],
  middle: Town,
  behind: [Placement],
  promised: Town,
) {
  require is_queue(town, ahead, middle), is_queue(middle, behind, promised)
  claim is_queue(town, ahead + behind, promised)

  prove every first in ahead {
    every second in behind { not relies_on(promised, first, second.spot) }
  } by {
    relies_on_what_stands(middle, first, second.spot)
  }

  prove every spot, piece in town.layout.pieces {
    piece != :belfry or waits_for_raise(ahead + behind, spot)
  } by {
    if piece == :belfry {
      raise_comes_first(town, ahead, middle, behind, promised, spot)
    }
  }

  prove every placement in ahead + behind {
    placement.piece != :belfry or waits_for_raise(ahead + behind, placement.spot)
  } by {
    if placement.piece == :belfry {
      raise_comes_first(town, ahead, middle, behind, promised, placement.spot)
    }
  }
}

// Whatever the piece at the front relies on is there already.
proof fn front_is_ready(town: Town, queue: [Placement], promised: Town, x: Int, y: Int) {
  require is_queue(town, queue, promised), not queue.is_empty()
  require every spot: Spot {
    if spot.x == x and spot.y == y { relies_on(promised, queue[0], spot) }
  }

  claim is_as_promised(town, promised, x, y)
}

// The square has what it's promised, or else a belfry that's yet to be raised.
spec fn is_as_promised(town: Town, promised: Town, x: Int, y: Int) -> Bool {
  (now, later) = (meaning.piece_at(town.layout, x, y), meaning.piece_at(promised.layout, x, y))
  now == later or (now is some(:belfry) and later is some(:shaft))
}

proof fn front_route_is_ready(town: Town, queue: [Placement], promised: Town, route: [Spot]) {
  require is_queue(town, queue, promised), not queue.is_empty()
  require promised.routes.get(queue[0].spot) == route
  claim meaning.leads_to_harbor(town.layout, route)
  claim queue[0].piece is not :room(_) or not route.has(queue[0].spot)

  // Each floor of the route is there already, and so is each stair, since that's a floor too.
  prove every step in route { is_as_promised(town, promised, step.x, step.y - 1) } by {
    // The route relies on this square.
    front_is_ready(town, queue, promised, step.x, step.y - 1)
  }

  prove meaning.leads_to_harbor(promised.layout, route)
}

// A part of a town can take any other piece of it, once its support and its route are there,
// and any belfry that it would hide has been raised.
proof fn part_can_grow(town: Town, promised: Town, spot: Spot, piece: Piece, route: [Spot]) {
  require keeps(promised, town), meaning.still_stands(promised.layout, spot, piece)
  require not town.layout.pieces.has(spot), stone_in(piece) <= town.quarry
  require meaning.is_supported(town.layout, spot, piece)
    or meaning.is_raise(town.layout, spot, piece)
  require piece != :belfry or meaning.has_clear_sky(town.layout, spot, piece)
  require every work, holder in town.layout.pieces {
    holder != :belfry or not meaning.would_cover(work, holder, spot, piece)
  }

  require if meaning.needs_route(piece) {
    promised.routes.get(spot) == route
      and meaning.leads_to_harbor(town.layout, route)
      and (piece is not :room(_) or not route.has(spot))
  }

  claim is_lawful(town, spot, piece, route)

  prove every room, claimed in town.routes { promised.routes.get(room) == claimed }
  prove piece is not :room(_) or every _, claimed in town.routes { not claimed.has(spot) }
}

// The law has no objection to the piece at the front.
pub proof fn front_is_lawful(town: Town, queue: [Placement], promised: Town) {
  require is_queue(town, queue, promised), not queue.is_empty()
  claim is_lawful(town, queue[0].spot, queue[0].piece, promised.routes.get(queue[0].spot) else [])

  (spot, piece) = (queue[0].spot, queue[0].piece)
  prove every work, holder in town.layout.pieces {
    holder != :belfry or not meaning.would_cover(work, holder, spot, piece)
  }

  prove meaning.is_supported(town.layout, spot, piece)
      or meaning.is_raise(town.layout, spot, piece) by {
    if piece is :half_arch(side) {
      // A half arch relies on the wall beside it.
      front_is_ready(town, queue, promised, meaning.next_column(spot.x, side), spot.y)
    } else {
      // Any other piece relies on the square below it.
      front_is_ready(town, queue, promised, spot.x, spot.y - 1)
    }

    if piece == :piazza {
      front_is_ready(town, queue, promised, spot.x - 1, spot.y - 1)
      front_is_ready(town, queue, promised, spot.x + 1, spot.y - 1)
    }
  }

  if promised.routes.get(spot) is some(route) { front_route_is_ready(town, queue, promised, route) }
  part_can_grow(town, promised, spot, piece, promised.routes.get(spot) else [])
}

proof fn waits_behind_front(queue: [Placement], belfry: Spot) {
  require not queue.is_empty(), waits_for_raise(queue, belfry), not raises(queue[0], belfry)
  claim waits_for_raise(queue[1..], belfry)
}

// Once the piece at the front is built, the rest of the queue still leads to the promised town.
pub proof fn queue_moves_up(town: Town, queue: [Placement], later: Town, promised: Town) {
  require is_queue(town, queue, promised), not queue.is_empty()
  require is_queue(town, [queue[0]], later),
    adds(town.layout, later.layout, queue[0].spot, queue[0].piece)
  require later.routes.get(queue[0].spot) == promised.routes.get(queue[0].spot)
  claim keeps(promised, later) and spares_belfries(later, queue[1..])

  prove every spot, piece in later.layout.pieces {
    meaning.still_stands(promised.layout, spot, piece)
  } by {
    cases spot == queue[0].spot
  }

  prove every spot, piece in later.layout.pieces {
    piece != :belfry or waits_for_raise(queue[1..], spot)
  } by {
    if piece == :belfry { waits_behind_front(queue, spot) }
  }

  prove every placement in queue[1..] {
    placement.piece != :belfry or waits_for_raise(queue[1..], placement.spot)
  } by {
    if placement.piece == :belfry {
      prove not hides(queue[0], placement.spot)
      waits_behind_front(queue, placement.spot)
    }
  }
}

// ## Whole towers

// Each gateway or plain storey is followed at once by the storey above it.
pub spec fn finishes_towers(queue: [Placement]) -> Bool {
  every k, placement in queue {
    placement.piece is not :gateway | :shaft
      or (k + 1 < queue.size and caps(queue[k + 1], placement.spot))
  }
}

spec fn caps(placement: Placement, storey: Spot) -> Bool {
  placement.piece is :shaft | :belfry
    and placement.spot.x == storey.x
    and placement.spot.y == storey.y + 1
}

pub spec fn has_no_storey(queue: [Placement]) -> Bool {
  every placement in queue { placement.piece is not :gateway | :shaft | :belfry }
}

// Any stump in the town gets its next storey from the front of the queue, and so on up to a belfry.
pub spec fn is_under_way(town: Town, queue: [Placement]) -> Bool {
  finishes_towers(queue) and every spot, piece in town.layout.pieces {
    not meaning.is_stump(town.layout, spot, piece)
      or (not queue.is_empty() and caps(queue[0], spot))
  }
}

pub proof fn towers_stay_whole(town: Town, queue: [Placement], promised: Town) {
  require is_queue(town, queue, promised), finishes_towers(queue)
  require meaning.has_whole_towers(town.layout)
  claim meaning.has_whole_towers(promised.layout)

  prove every spot, piece in promised.layout.pieces {
    not meaning.is_stump(promised.layout, spot, piece)
  } by {
    if town.layout.pieces.get(spot) is some(earlier) {
      prove not meaning.is_stump(town.layout, spot, earlier)
    }
  }
}

pub proof fn stump_moves_up(town: Town, queue: [Placement], later: Town) {
  require not queue.is_empty(), adds(town.layout, later.layout, queue[0].spot, queue[0].piece)
  claim if is_under_way(town, queue) {
    is_under_way(later, queue[1..])
      and (queue[0].piece is :gateway | :shaft or meaning.has_whole_towers(later.layout))
  }

  if not is_under_way(town, queue) { return }
  prove every spot, piece in later.layout.pieces {
    spot == queue[0].spot or not meaning.is_stump(later.layout, spot, piece)
  }
}
