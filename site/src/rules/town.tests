import ../tests/helpers/slopes { ridge }
import ./grid { at }
import ./pieces { Outlook }

fn room(window: Side? = none, door: Side? = none) -> Piece {
  :room(Room { family: 0, window: window.map(side => Outlook { side, is_wide: true }), door })
}

// The walk along level ground from this column to the harbor.
fn walk_from(column: Size) -> List<Spot> { List.filled_by(column + 1, k => at(column - k, 1)) }

// One room on level ground, with its door toward the harbor and its window facing inland.
fn hamlet() -> Town {
  var town = Town(Slope.level())
  town.build(at(8, 1), room(window: :right, door: :left), route: walk_from(7))
  town
}

test "nothing goes in a narrow wedge of sky, which is three squares" {
  var town = Town(Slope.level())
  town.build(at(8, 1), :room(Room { family: 0, window: Outlook { side: :left } }))
  (x, y) = (each(4..14), each(1..6))
  expect (town.objection(at(x, y), :arch, []) == some(:shades(at(8, 1)))) == (x == 7 and y <= 3)
}

test "nothing goes in a wide wedge of sky, which is five squares" {
  town = hamlet()
  (x, y) = (each(4..14), each(1..6))
  is_claimed = (x == 9 and y <= 3) or (x == 10 and 2 <= y <= 3)
  expect (town.objection(at(x, y), :arch, []) == some(:shades(at(8, 1)))) == is_claimed
}

fn narrow_room(side: Side) -> Piece { :room(Room { family: 0, window: Outlook { side } }) }

test "a well is one column from above the wedge to the top, and keeps out a room, a terrace or a storey" {
  (side, is_wide) = (each(Side.left, Side.right), each(false, true))
  var town = Town(Slope.level())
  town.build(at(10, 1), :room(Room { family: 0, window: Outlook { side, is_wide } }))
  for piece in [room(), :terrace, :gateway, :shaft, :belfry, :arch, :half_arch(:left), :stair] {
    for k in 0..7 * 28 {
      spot = at(7 + k % 7, 4 + k / 7)
      is_kept_out = spot.x == 10 + side.step and piece is not :arch | :half_arch(_) | :stair
      expect (town.objection(spot, piece, []) == some(:shades(at(10, 1)))) == is_kept_out
    }
  }
}

test "a half arch may bridge a well, but no room or terrace may stand on it" {
  var town = Town(Slope.level())
  town.build(at(10, 1), narrow_room(:right))
  for y in 1..=4 { town.build(at(12, y), room()) }
  town.build(at(11, 4), :half_arch(:right))
  expect town.build(at(11, 5), each(room(), Piece.terrace)) fails Objection.shades(Spot {
    x: 10,
    y: 1,
  })

  town.build(at(11, 5), :stair)
}

test "a new window can't face a well that has a lid, but can face one that's bridged" {
  var town = Town(Slope.level())
  for y in 1..=4 { town.build(at(12, y), room()) }
  town.build(at(11, 4), :half_arch(:right))
  expect town.objection(at(10, 1), narrow_room(:right), []) is none

  town.build(at(11, 5), each(room(), Piece.terrace))
  expect town.objection(at(10, 1), narrow_room(:right), []) == some(:dark)
  town.build(at(10, 1), each(room(), narrow_room(:left)))
}

test "a room can't stand on a route, but can cross it on an arch" {
  var town = hamlet()
  expect town.build(at(6, 1), room()) fails Objection.blocks(Spot { x: 8, y: 1 })
  town.build(at(6, 1), :arch)
  town.build(at(6, 2), room())
  expect town.quarry == stone_supply - 15 and town.families == 1
}

test "a room can't rest on air or on a terrace" {
  var town = hamlet()
  expect town.build(at(8, 3), room()) fails Objection.unsupported
  town.build(at(8, 2), :terrace)
  expect town.build(at(8, 3), room()) fails Objection.unsupported
}

test "a half arch springs from a wall, and not from another half arch" {
  var town = hamlet()
  town.build(at(7, 1), :half_arch(:right))
  town.build(at(7, 2), room())
  expect town.build(at(6, 1), :half_arch(:right)) fails Objection.unsupported
}

test "a new window can't face a wall or the cliff" {
  var town = Town(ridge(12, 3))
  expect town.build(at(10, 1), room(window: :right)) fails Objection.dark
  town.build(at(9, 1), :stair)
  expect town.build(at(10, 1), room(window: :left)) fails Objection.dark
}

test "a route has to run unbroken from the doorstep to the harbor" {
  var town = Town(Slope.level())
  gapped = walk_from(7).filter(spot => spot.x != 3)
  short = walk_from(7).filter(spot => spot.x != 0)
  route = each(List<Spot>(), walk_from(6), gapped, short)
  expect town.build(at(8, 1), room(door: :left), route: route) fails Objection.broken_route
}

test "a route can't pass through its own room" {
  var town = Town(Slope.level())
  expect town.build(at(8, 1), room(door: :right), route: walk_from(9)) fails Objection.broken_route
}

test "a route climbs by a stair, and not by an arch" {
  var town = Town(ridge(8, 2))
  piece = each(Piece.stair, Piece.arch)
  town.build(at(7, 1), piece)
  objection = town.objection(at(8, 2), room(door: :left), [at(7, 2)] + walk_from(7))
  expect objection == if piece == :stair { none } else { some(:broken_route) }
}

test "a route can't cross thin air" {
  var town = Town(Slope.level())
  town.build(at(6, 1), :stair)
  town.build(at(9, 1), :arch)
  route = [at(8, 2), at(7, 2), at(6, 2)] + walk_from(6)
  town.build(at(8, 1), :arch)
  expect town.objection(at(9, 2), room(door: :left), route) == some(:broken_route)
  town.build(at(7, 1), :arch)
  expect town.objection(at(9, 2), room(door: :left), route) is none
}

test "a stair leads only to the square above it" {
  var town = Town(Slope.level())
  for x in [7, 8] { town.build(at(x, 1), :arch) }
  town.build(at(6, 1), :stair)
  expect town.objection(at(8, 2), room(door: :left), [at(7, 2)] + walk_from(6))
    == some(:broken_route)
  expect town.objection(at(8, 2), room(door: :left), [at(7, 2), at(6, 2)] + walk_from(6)) is none
}

test "a route can't tunnel through rock, or through a neighbor's room" {
  is_rock = each(true, false)
  var town = Town(if is_rock { ridge(8, 2) } else { Slope.level() })
  if not is_rock { town.build(at(8, 1), room()) }
  expect town.build(at(12, 1), room(door: :left), route: walk_from(11)) fails Objection.broken_route
}

test "the door that objects is the oldest whose route is there" {
  var town = Town(Slope.level())
  for x in [12, 16] { town.build(at(x, 1), :arch) }
  town.build(at(11, 1), :stair)
  town.build(at(12, 2), room(door: :left), route: [at(11, 2)] + walk_from(11))
  town.build(at(20, 1), room(door: :left), route: walk_from(19))
  town.build(at(15, 1), :stair)
  town.build(at(16, 2), room(door: :left), route: [at(15, 2)] + walk_from(15))
  (spot, holder) = each(
    (at(5, 1), at(12, 2)),
    (at(14, 1), at(20, 1)),
    (at(18, 1), at(20, 1)),
    (at(15, 2), at(16, 2)),
  )

  expect town.objection(spot, room(), []) == some(:blocks(holder))
}

test "the window that objects is the oldest whose wedge is there" {
  var town = hamlet()
  town.build(at(11, 1), room(window: :left))
  town.build(at(20, 1), room(window: :right))
  (spot, holder) = each((at(10, 2), at(8, 1)), (at(10, 1), at(11, 1)), (at(21, 1), at(20, 1)))
  expect town.objection(spot, :arch, []) == some(:shades(holder))
}

test "the window that objects is the oldest that's harmed, whether by its wedge or by its well" {
  var town = Town(Slope.level())
  for y in 1..=4 { town.build(at(12, y), room()) }
  low = (at(10, 1), Side.right)
  high = (at(12, 5), Side.left)
  windows = each([low, high], [high, low])
  for (spot, side) in windows { town.build(spot, narrow_room(side)) }

  // This square is in the low window's well, and in the high one's wedge.
  expect town.objection(at(11, 6), room(), []) == some(:shades(windows[0].0))
  expect town.objection(at(11, 6), :arch, []) == some(:shades(high.0))
}

test "building stops when the quarry is empty" {
  var town = Town(Slope.level())
  for k in 0..stone_supply / 6 { town.build(at(4 + k % 40, 1 + k / 40), room()) }
  expect town.quarry == 0
  expect town.build(at(46, 1), :stair) fails Objection.no_stone
}

test "the quay, the rock and a standing room can't be built on" {
  var town = hamlet()
  expect town.build(at(3, 1), :arch) fails Objection.out_of_town
  expect town.build(each(at(20, 0), at(8, 1)), :arch) fails Objection.taken
}

test "a plot or a route at the very ends of the numbers is refused" {
  ends = [Int.min_value(), 1, Int.max_value()]
  (town, far) = (hamlet(), at(ends[each(0..3)], ends[each(0..3)]))
  expect town.objection(far, room(window: :left), []) == some(:out_of_town)
  expect town.objection(at(20, 1), room(door: :left), [at(19, 1), far, at(0, 1)])
    == some(:broken_route)
}

// A piazza on level ground, from column 19 to column 21.
fn with_piazza(take town: Town) -> Town {
  town.build(at(20, 1), :piazza, route: walk_from(20))
  town
}

test "a piazza takes 12 blocks, brings no family, and keeps every piece out of its three columns" {
  town = with_piazza(Town(Slope.level()))
  expect town.quarry == stone_supply - 12 and town.families == 0
  for piece in [room(), :terrace, :arch, :half_arch(:left), :stair, :piazza] {
    for k in 0..7 * 31 {
      spot = at(17 + k % 7, 1 + k / 7)
      expect (town.objection(spot, piece, []) == some(:covers(at(20, 1)))) == (19 <= spot.x <= 21)
    }
  }
}

test "a piazza needs three floors, with nothing on them or anywhere above them" {
  x = each(19, 20, 21)
  var raised = Town(Slope.level())
  for floor in [19, 20, 21].filter(other => other != x) { raised.build(at(floor, 1), :stair) }
  expect raised.objection(at(20, 2), :piazza, []) == some(:unsupported)
  raised.build(at(x, 1), :stair)
  raised.build(at(20, 2), :piazza, route: [at(20, 2)] + walk_from(20))

  var bridged = Town(Slope.level())
  for y in 1..=9 { bridged.build(at(22, y), :arch) }
  bridged.build(at(21, 9), :half_arch(:right))
  expect bridged.objection(at(20, 1), :piazza, walk_from(20)) == some(:dark)
  bridged.build(at(19, 1), :piazza, route: walk_from(19))
}

test "piazzas may touch, but share no square, and none reaches the quay or the town's end" {
  town = with_piazza(Town(Slope.level()))
  for x in 4..48 {
    is_free = 5 <= x <= 17 or 23 <= x <= 46
    expect (town.objection(at(x, 1), :piazza, walk_from(x)) is none) == is_free
  }
}

test "a window may face a piazza, with its wedge over the paving, whichever came first" {
  var window_first = Town(Slope.level()), piazza_first = with_piazza(Town(Slope.level()))
  window_first.build(at(22, 1), room(window: :left))
  piazza_first.build(at(22, 1), room(window: :left))
  expect with_piazza(window_first) == piazza_first
  expect window_first.window_claiming(at(21, 1), :piazza) is none
}

test "a piazza claims a route from its middle, and other routes may cross it" {
  var town = Town(Slope.level())
  expect town.objection(at(20, 1), :piazza, each([], walk_from(19))) == some(:broken_route)
  town = with_piazza(town)
  town.build(at(30, 1), room(door: :left), route: walk_from(29))
  town.build(at(25, 1), :piazza, route: walk_from(25))
  expect town.objection(at(18, 1), room(), []) == some(:blocks(at(20, 1)))
  expect town.objection(at(22, 1), room(), []) == some(:blocks(at(30, 1)))
  expect town.objection(at(20, 1), room(), []) == some(:covers(at(20, 1)))
}

// A tower on level ground, whose belfry is in the row that has the number of its storeys.
fn with_tower(take town: Town, x: Size, storeys: Int = 5) -> Town {
  town.build(at(x, 1), :gateway, route: walk_from(x))
  for y in 2..storeys { town.build(at(x, y), :shaft) }
  town.build(at(x, storeys), :belfry)
  town
}

test "a tower takes 4 blocks a storey, and keeps all but paving and a raise out of its row and its column" {
  town = with_tower(Town(Slope.level()), 10)
  expect town.quarry == stone_supply - 20 and town.families == 0
  for piece in [room(), :terrace, :arch, :stair, :gateway, :shaft, :belfry, :piazza] {
    for k in 0..9 * 31 {
      spot = at(4 + k % 9, 1 + k / 9)
      is_sky = (spot.x < 10 and spot.y == 5) or (spot.x == 10 and spot.y > 5)
      is_refused = town.objection(spot, piece, []) == some(:covers(at(10, 5)))
      is_raise = piece == :belfry and spot == at(10, 6)
      expect is_refused == (is_sky and piece != :piazza and not is_raise)
    }
  }
}

test "a belfry can't be behind rock or masonry, or under it" {
  var layout = Layout { slope: ridge(8, 6) }
  expect not layout.has_clear_sky(at(10, 5), :belfry) and layout.has_clear_sky(at(10, 6), :belfry)
  layout.pieces[each(at(4, 6), at(9, 6), at(10, 7), at(10, 31))] = :stair
  expect not layout.has_clear_sky(at(10, 6), :belfry)
  expect with_tower(with_tower(Town(Slope.level()), 10), 11) fails Objection.dark
}

test "a gateway may stand on a route, and claims its own, but nothing springs from a tower" {
  var town = with_tower(hamlet(), 6)
  expect town.objection(at(7, 1), room(), []) == some(:blocks(at(8, 1)))
  for y in 1..=5 {
    expect town.objection(at(7, y), :half_arch(:left), []) == some(:unsupported)
  }

  town = with_tower(Town(Slope.level()), 10)
  town.build(at(20, 1), room(door: :left), route: walk_from(19))
  expect town.objection(at(9, 1), room(), []) == some(:blocks(at(10, 1)))
  expect town.objection(at(15, 1), :gateway, walk_from(14)) == some(:broken_route)
}

test "a window can't face a tower, or have one in its well, whichever came first" {
  var window_first = Town(Slope.level())
  window_first.build(at(10, 1), narrow_room(:right))
  for y in 1..32 {
    for piece in [Piece.gateway, :shaft, :belfry] {
      expect window_first.objection(at(11, y), piece, []) == some(:shades(at(10, 1)))
      var layout = Layout { slope: Slope.level() }
      layout.pieces[at(11, y)] = piece
      expect not layout.has_daylight(at(10, 1), Outlook { side: :right })
    }
  }

  tower_first = with_tower(Town(Slope.level()), 11)
  expect tower_first.objection(at(12, 1), narrow_room(:left), []) == some(:dark)
}

test "works' skies object first, then windows and then routes, and the oldest of each" {
  var town = Town(Slope.level())
  town.build(at(22, 1), :arch)
  town.build(at(22, 2), room(window: :left))
  is_tower_older = each(true, false)
  town = if is_tower_older {
    with_piazza(with_tower(town, 30))
  } else {
    with_tower(with_piazza(town), 30)
  }

  // This square is in a well, which is the oldest claim, and in both skies.
  (tower, piazza) = (Objection.covers(at(30, 5)), Objection.covers(at(20, 1)))
  expect town.objection(at(21, 5), room(), []) == (if is_tower_older { tower } else { piazza })
  expect town.objection(at(21, 5), :piazza, []) == piazza
  expect town.objection(at(21, 1), room(), []) == piazza
}

test "a belfry on a belfry leaves just the tower that's a storey taller, up to 12" {
  var town = with_tower(Town(Slope.level()), 10)
  for storeys in 6..=12 {
    town.build(at(10, storeys), :belfry)
    expect town == with_tower(Town(Slope.level()), 10, storeys: storeys)
  }

  expect town.build(at(10, 13), :belfry) fails Objection.too_tall
  expect with_tower(Town(Slope.level()), 10, storeys: 13) fails Objection.too_tall
}

test "a raise can't go into another tower's sky, or into a wedge" {
  var pair = with_tower(with_tower(Town(Slope.level()), 10), 20, storeys: 6)
  expect pair.build(at(10, 6), :belfry) fails Objection.covers(Spot { x: 20, y: 6 })
  pair.build(at(20, 7), :belfry)
  pair.build(at(10, 6), :belfry)

  var town = with_tower(Town(Slope.level()), 10)
  for y in 1..=6 { town.build(at(11, y), room()) }
  town.build(at(11, 7), narrow_room(:left))
  town.build(at(10, 6), :belfry)
  expect town.build(at(10, 7), :belfry) fails Objection.shades(Spot { x: 11, y: 7 })
}

test "a raised tower's sky still objects before a younger work's" {
  var town = with_piazza(with_tower(Town(Slope.level()), 30))
  town.build(at(30, 6), :belfry)
  expect town.objection(at(21, 6), room(), []) == some(:covers(at(30, 6)))
  expect town.objection(at(21, 5), room(), []) == some(:covers(at(20, 1)))
}
