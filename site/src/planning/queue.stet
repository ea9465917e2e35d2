// Why the law accepts each waiting piece when its turn comes. Nothing here runs.
import ../rules/grid { Spot }
import ../rules/meaning
import ../rules/pieces { Piece, Room, stone_in }
import ../rules/town { Town, is_lawful, keeps }
import ./survey { Work }

// The works are just what the town lacks of the promised one, and none relies on itself or on one
// that's behind it.
pub spec fn is_queue(town: Town, works: [Work], promised: Town) -> Bool {
  keeps(promised, town)
    and (every work in works {
      promised.layout.pieces.get(work.spot) == work.piece and not town.layout.pieces.has(work.spot)
    })
    and (every spot, piece in promised.layout.pieces {
      town.layout.pieces.has(spot) or works.has(Work { spot, piece })
    })
    and town.quarry == promised.quarry + works.sum(work => stone_in(work.piece))
    and promised.families == town.families + works.count(has_door)
    and (every j in 0..works.size {
      every i in 0..j { works[i].spot != works[j].spot }
    })
    and every j in 0..works.size {
      every i in 0..=j { not relies_on(promised, works[i], works[j].spot) }
    }
}

pub spec fn has_door(work: Work) -> Bool { work.piece is :room(Room { door: some(_), .. }) }

// Whether what's at that spot holds the piece up, or is a floor of its route.
spec fn relies_on(promised: Town, work: Work, spot: Spot) -> Bool {
  (x, y) = (work.spot.x, work.spot.y)
  support = if work.piece is :half_arch(side) {
    (meaning.next_column(x, side), y)
  } else {
    (x, y - 1)
  }

  (spot.x, spot.y) == support
    or (work.piece == :piazza and x - 1 <= spot.x <= x + 1 and spot.y == y - 1)
    or (promised.routes.get(work.spot) is some(route)
      and any step in route { (step.x, step.y - 1) == (spot.x, spot.y) })
}

// A piece can't rely on a square that's still empty.
proof fn relies_on_what_stands(town: Town, work: Work, spot: Spot) {
  require town.layout.pieces.get(work.spot) == work.piece, meaning.is_air(town.layout, spot)
  claim not relies_on(town, work, spot)
}

pub proof fn queues_join(town: Town, ahead: [Work], middle: Town, behind: [Work], promised: Town) {
  require is_queue(town, ahead, middle), is_queue(middle, behind, promised)
  claim is_queue(town, ahead + behind, promised)

  prove every first in ahead {
    every second in behind { not relies_on(promised, first, second.spot) }
  } by {
    relies_on_what_stands(middle, first, second.spot)
  }
}

// Whatever the piece at the front relies on is there already.
proof fn front_is_ready(town: Town, works: [Work], promised: Town, x: Int, y: Int) {
  require is_queue(town, works, promised), not works.is_empty()
  require every spot: Spot {
    if spot.x == x and spot.y == y { relies_on(promised, works[0], spot) }
  }

  claim meaning.piece_at(town.layout, x, y) == meaning.piece_at(promised.layout, x, y)
}

proof fn front_route_is_ready(town: Town, works: [Work], promised: Town, route: [Spot]) {
  require is_queue(town, works, promised), not works.is_empty()
  require promised.routes.get(works[0].spot) == route
  claim meaning.leads_to_harbor(town.layout, route)
  claim works[0].piece is not :room(_) or not route.has(works[0].spot)

  // Each floor of the route is there already, and so is each stair, since that's a floor too.
  prove every step in route {
    meaning.piece_at(town.layout, step.x, step.y - 1)
      == meaning.piece_at(promised.layout, step.x, step.y - 1)
  } by {
    // The route relies on this square.
    front_is_ready(town, works, promised, step.x, step.y - 1)
  }

  prove meaning.leads_to_harbor(promised.layout, route)
}

// A part of a town can take any other piece of it, once its support and its route are there.
proof fn part_can_grow(town: Town, promised: Town, spot: Spot, piece: Piece, route: [Spot]) {
  require keeps(promised, town), promised.layout.pieces.get(spot) == piece
  require not town.layout.pieces.has(spot), stone_in(piece) <= town.quarry
  require meaning.is_supported(town.layout, spot, piece)
  require if meaning.needs_route(piece) {
    promised.routes.get(spot) == route
      and meaning.leads_to_harbor(town.layout, route)
      and (piece is not :room(_) or not route.has(spot))
  }

  claim is_lawful(town, spot, piece, route)

  prove every room, claimed in town.routes { promised.routes.get(room) == claimed }
  prove piece is not :room(_) or every _, claimed in town.routes { not claimed.has(spot) }
}

// The law has no objection to the piece at the front.
pub proof fn front_is_lawful(town: Town, works: [Work], promised: Town) {
  require is_queue(town, works, promised), not works.is_empty()
  claim is_lawful(town, works[0].spot, works[0].piece, promised.routes.get(works[0].spot) else [])

  (spot, piece) = (works[0].spot, works[0].piece)
  prove meaning.is_supported(town.layout, spot, piece) by {
    if piece is :half_arch(side) {
      // A half arch relies on the wall beside it.
      front_is_ready(town, works, promised, meaning.next_column(spot.x, side), spot.y)
    } else {
      // Any other piece relies on the square below it.
      front_is_ready(town, works, promised, spot.x, spot.y - 1)
    }

    if piece == :piazza {
      front_is_ready(town, works, promised, spot.x - 1, spot.y - 1)
      front_is_ready(town, works, promised, spot.x + 1, spot.y - 1)
    }
  }

  if promised.routes.get(spot) is some(route) { front_route_is_ready(town, works, promised, route) }
  part_can_grow(town, promised, spot, piece, promised.routes.get(spot) else [])
}
