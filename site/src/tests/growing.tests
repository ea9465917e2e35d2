// A town that's left to grow by itself.
import random
import test_tabs { becomes_true }
import ../hills { Hill }
import ../planning/growth { Growth }
import ../rules/grid { Spot, at, columns, rows }
import ../rules/layout { wedge }
import ../rules/pieces { Piece, stone_in }
import ../rules/town { stone_supply }
import ../world { World }
import ./helpers/models { expect_nobody_shut_in }
import ./helpers/slopes { jagged }
import ./helpers/tabs { chosen, finished_words, ledger, open_world, tap }
import ./helpers/towns { founded, grow, grow_to_end, room_count }
import ./helpers/worlds { finished_world, rooms_of, world_with_orders }

test "nothing is built until a family is invited" {
  var growth = Growth(Hill.headland.slope(), 1)
  expect growth.advance() is none and not growth.is_finished
}

test "each hill grows a dense town with every kind of piece, and then rests" {
  set_time_limit(120s)
  var growth = founded(each(Hill.headland, Hill.cliffs, Hill.saddle).slope())
  grow_to_end(edit growth)
  pieces = growth.town.layout.pieces.values()
  expect growth.families() >= 25

  // Rooms take at least three fifths of the supply, at six blocks each.
  expect pieces.count(piece => piece is :room(_)) * 6 >= stone_supply * 3 / 5
  for kind in [Piece.arch, :stair, :terrace, :half_arch(:left)] { expect pieces.has(kind) }
  expect_nobody_shut_in(growth.town)
}

test "on jagged ground, with taps anywhere, nobody is shut in" {
  set_time_limit(120s)
  var rng = random.new(each(0..12))
  var growth = Growth(jagged(edit rng), 1)
  for _ in 0..20 {
    _ = growth.invite(at(rng.between(-2, columns + 2), rng.between(-2, rows + 2)))
    grow(edit growth, rng.below(20))
    if rng.chance(0.2) { growth.rewind() }
    expect_nobody_shut_in(growth.town)
  }
}

test "on the Cliffs, there are only arches and stairs between any window's wedge and the sky" {
  set_time_limit(120s)
  pieces = finished_world(Hill.cliffs.slope()).growth.town.layout.pieces
  var lids = List<Spot>()
  for room, piece in pieces {
    window = piece.window() else continue
    for y in room.y + 3..32 {
      spot = at(room.x + window.side.step, y)
      if pieces.get(spot) is not none | some(:arch | :half_arch(_) | :stair) { lids.push(spot) }
    }
  }

  expect lids == [] and pieces.count((_, piece) => piece.window() is not none) > 80
}

// The mean of the middle two.
fn median(counts: [Int]) -> F64 {
  in_order = counts.sorted()
  F64(in_order[(counts.size - 1) / 2] + in_order[counts.size / 2]) / 2
}

test "over seeds 1 to 20, Settle gives each hill a median of 24 families and 150 rooms, or more" {
  set_time_limit(300s)
  hill = Hill.all[each(0..3)]
  towns = List.filled_by(20, k => finished_world(hill.slope(), seed: k + 1).growth.town)
  expect median(towns.map(town => town.routes.size)) >= 24
  expect median(towns.map(town => room_count(town))) >= 150
}

// ## Recorded towns

// A digest of every piece, in order, with its route and the step at which it left the quarry.
fn story_of(edit world: World) -> Int {
  var numbers = List<Int>(), told = 0, step = 0
  while not world.growth.is_finished {
    world.step(0.25)
    step += 1
    town = world.growth.town
    for spot in town.layout.pieces.keys()[told..] {
      piece = town.layout.pieces.get(spot) else panic("it's a key")
      numbers += [step, spot.x, spot.y, stone_in(piece), piece.family() else 0]
      if piece.window() is some(window) { numbers += wedge(spot, window).map(lit => lit.x) }
      numbers += (town.routes.get(spot) else []).flat_map(on => [on.x, on.y])
      told += 1
    }
  }

  var digest = 0
  for number in numbers { digest = (digest * 31 + number) % 1_000_000_007 }
  digest
}

test "one tap always grows the same town at the same pace, for the same slope and seed" {
  set_time_limit(120s)
  (hill, seed, digest) =
    each((Hill.headland, 7, 483909836), (Hill.cliffs, 8, 321626887), (Hill.saddle, 9, 338124980))
  var world = World(hill.slope(), seed)
  _ = world.tap(:square(at(30, 13)))
  expect story_of(edit world) == digest
}

test "a town with a piazza and a tower grows just as it was recorded" {
  set_time_limit(120s)
  var world = world_with_orders()
  expect story_of(edit world) == 731967147
  town = world.growth.town
  expect (town.families, rooms_of(world).size, town.quarry) == (23, 151, 146)
}

test "towns on the Cliffs and at the top of the Headland end with their recorded totals" {
  set_time_limit(120s)
  (hill, x, ending) = each((Hill.cliffs, 24, (26, 152, 152)), (Hill.headland, 47, (27, 158, 127)))
  var growth = founded(hill.slope(), seed: 7, column: x)
  grow_to_end(edit growth)
  expect (growth.families(), room_count(growth.town), Int(growth.town.quarry)) == ending
}

// ## On the page

test "README.md's town grows as it says, and leaves too little stone for a piazza" with test_tabs {
  set_time_limit(300s)
  tab = open_world()
  tab.click("Settle")
  tab.click("Hurry")
  expect becomes_true(70s, () => tab.is_visible(finished_words))
  expect ledger(tab) == ["26", "168", "1,252", "8"]
  tab.click("Piazza")
  tap(tab, 30.5, 30.5)
  expect tab.is_visible("The quarry hasn't enough stone left.") and chosen(tab) == ["Piazza"]
}
