import random
import ./draw/marks
import ./hills { Hill }
import ./rules/grid { at }
import ./tests/helpers/slopes { any_hill }
import ./tests/helpers/worlds {
  aim_at, ask_for, bright_marks, build_rooms, build_until, finished_world, outlined, rooms_of, run,
  tapped, words_at, world_with_orders,
}
import ./walks

fn heights(world: World, from: Int, to: Int) -> List<Int> {
  List.filled_by(to - from + 1, k => Int(world.growth.town.layout.slope.height(from + k)))
}

test "a quick stroke shapes every column that it crosses, apart from the shore" {
  var world = World(Slope.level(), 1)
  world.sculpt(vec2(10.5, 12), vec2(5.5, 2))
  expect heights(world, 5, 11) == [1, 1, 6, 8, 10, 12, 1]
}

test "the hill can't be redrawn under a town, but can once that's been rewound" {
  var world = World(Slope.level(), 1)
  _ = world.invite(vec2(20, 9))
  for _ in 0..20 { world.step(1) }
  world.sculpt(vec2(20, 9), vec2(20, 9))
  expect heights(world, 20, 20) == [1] and not world.tiles.is_empty()

  world.set_pace(:rewind)
  for _ in 0..20 { world.step(1) }
  expect world.tiles.is_empty() and world.villagers.is_empty() and world.pace == :build
  world.sculpt(vec2(20, 9), vec2(20, 9))
  expect heights(world, 20, 20) == [9]
}

test "a street that bridges a well is pointed at and tapped as any other street is" {
  var world = tapped([at(14, 5), at(30, 13)])
  promised = copy world.growth.promised
  bridges = world.plots().filter(plot => promised.window_claiming(plot, :terrace) is not none)
  expect not bridges.is_empty()
  for answer in [Objection.spoken_for, :taken] {
    for bridge in bridges {
      expect world.invite(middle_of(bridge)) == answer
      expect claims.on(world.growth, bridge) is none | some(:path(_))
    }

    build_rooms(edit world, 2)
  }
}

// Nobody lives in a room that's gone, and the picture has just the rooms whose stone has landed.
fn expect_picture_is_current(world: World) {
  town = world.growth.town
  walks_home = town.routes.keys().filter_map(room => walks.from_door(town, room))
  for person in world.villagers {
    goal = spot_at(person.line.last() else panic("a line has an end"))
    is_stroller = town.layout.piazza_at(goal) is not none
    expect walks_home.any(line => if is_stroller {
      line[0] == person.line[0]
    } else {
      line == person.line
    })
  }

  landed =
    rooms_of(world).filter_map(((spot, _)) => if world.age_of(spot) >= 0 { spot } else { none })
  expect world.tiles.filter(tile => tile.look == :room).map(tile => spot_at(tile.corner)) == landed
}

test "a room that's taken back while its stone is in the air leaves no villagers behind" {
  var world = World(Slope.level(), 1)
  for family, x in [20, 30] {
    world.set_pace(:hurry)
    expect world.invite(middle_of(at(x, 1))) is none
    while world.growth.families() == family { world.step(0.01) }
    world.set_pace(:pause)
    world.step(0.6)
  }

  // The first room has landed, and none of the second family's stone has.
  expect rooms_of(world).size == 2
  expect world.growth.town.layout.pieces.count((spot, _) => world.age_of(spot) >= 0) == 1
  world.set_pace(:rewind)
  while world.growth.families() == 2 { world.step(0.01) }
  world.set_pace(:pause)
  run(edit world, 5)
  expect world.villagers.size == 3
  expect_picture_is_current(world)
}

test "whatever the viewer does, the picture and the words are about the town that's there" (
  seed: u16,
) {
  set_time_limit(120s)
  var rng = random.new(seed)
  slope = any_hill(edit rng)
  var world = World(slope, seed)
  for _ in 0..80 {
    x = rng.between(4, 24)
    spot = at(x, slope.height(x) + rng.below(4))
    if rng.chance(0.3) {
      if seed % 2 == 1 { world.choose(Choice.all[rng.below(3)]) }
      if world.ask(middle_of(spot)) is some(objection) {
        expect claims.explain(objection, world.growth.promised) != ""
      }
    } else if rng.chance(0.4) {
      world.set_pace(Pace.all[rng.below(4)])
    }

    world.step(F32(rng.between(1, 25)) / 100)
    expect_picture_is_current(world)

    // A rewind leaves no stairs or arches that lead to nobody, and no stump of a tower. After a
    // raise, the newest piece is the storey under the belfry.
    pieces = world.growth.town.layout.pieces
    if world.growth.works.is_empty() and pieces.keys().last() is some(newest) {
      expect pieces.get(newest) is some(:room(_) | :terrace | :piazza | :belfry)
        or (pieces.get(newest) == some(:shaft) and pieces.get(newest.above()) == some(:belfry))
    }

    if claims.on(world.growth, spot) is some(held) { expect held.describe(world.growth) != "" }
    outlined = marks.of(world).filter(mark => mark.shape == :plot).map(mark => spot_at(mark.at))
    expect world.growth.works.all(work => outlined.has(work.spot))
  }
}

test "any claim that would refuse a tap is named and drawn beforehand, to a viewer who looks" (
  seed: u16,
) {
  set_time_limit(120s)
  var rng = random.new(seed)
  slope = any_hill(edit rng)
  var world = World(slope, seed)
  for _ in 0..30 {
    world.step(F32(rng.between(1, 100)) / 100)
    x = rng.between(4, 20)
    var spot = at(x, slope.height(x) + rng.below([3, 3, 30][rng.below(3)]))
    if seed % 2 == 1 { world.choose(Choice.all[rng.below(3)]) }
    var pointing: World = copy world, asking: World = copy world
    held = claims.behind(world.ask(middle_of(spot)) else continue) else continue
    pointing.pointer = :picking(spot)
    asking.shows_claims = true

    // A work's own squares point at both of its claims. A claim against a raise isn't on the square
    // that's pointed at, so it's drawn, but the tower is named.
    pointed = pointing.pointed_claim() else panic("nothing is named")
    is_raise = pointing.asks_for_raise(middle_of(spot))
    if is_raise {
      expect pointed == :work(spot)
    } else {
      expect pointed == held
        or (pointed is :work(_) and pointed.includes(held, world.growth.promised))
    }

    while is_raise and world.growth.promised.layout.pieces.has(spot) { spot = spot.above() }

    // The refusal has turned the claim red, so those are its marks.
    red = marks.of(world).filter(mark => mark.color.g < 0.1).map(mark => (mark.shape, mark.at))
    if held is :sky(holder) {
      if world.growth.promised.layout.pieces.get(holder) is not some(:room(_)) {
        expect red.has((:sky, middle_of(spot)))
      } else if spot.y > holder.y + 2 {
        expect red.has((:well, middle_of(spot)))
      }
    }

    for seen in [pointing, asking].map(viewer => bright_marks(viewer)) {
      expect not red.is_empty() and red.all(mark => seen.has(mark))
    }
  }
}

test "works and their claims are named when they're pointed at" {
  var world = world_with_orders()
  expect ask_for(edit world, :tower, at(29, 13)) is none
  if each("waiting", "built") == "built" { build_until(edit world, at(29, 17)) }
  expect words_at(world, at(19, 9)) == "A piazza, with a fountain."
  expect words_at(world, at(14, 6)) == "A bell tower, with 5 storeys."
  expect words_at(world, at(20, 15)) == "This sky belongs to the piazza."
  expect words_at(world, at(10, 8)) == "This sky belongs to the bell tower."
  expect words_at(world, at(26, 11)) == "This is the bell tower's way to the harbor."
  expect claims.explain(world.ask(vec2(26.5, 11.5)) else panic("accepted"), world.growth.promised)
    == "That would block the bell tower's way to the harbor."
}

test "where an older tower's sky crosses a piazza's, the one that would refuse the tap is named" {
  var world = tapped([at(24, 9)])
  expect ask_for(edit world, :tower, at(29, 13)) is none
  expect ask_for(edit world, :piazza, at(20, 9)) is none
  expect words_at(world, at(20, 17)) == "This sky belongs to the bell tower."
  world.choose(:piazza)
  expect words_at(world, at(20, 17)) == "This sky belongs to the piazza."
}

test "the choice is Family on a bare hill, however it came to be bare" {
  var world = World(Hill.headland.slope(), 7)
  world.choose(:piazza)
  expect world.choice == :family and world.ask(vec2(24, 0)) is none
  run(edit world, each(0, 30))
  world.choose(:tower)
  if each("rewind", "start over") == "rewind" {
    world.set_pace(:rewind)
    run(edit world, 30)
  } else {
    world.start_on(Slope.level(), 7)
  }

  expect world.choice == :family and not world.growth.is_founded()
}

test "pointing outlines what a tap would build, and the building is bolder, then and as it waits" {
  var world = tapped([at(24, 9)])
  stairs = outlined(world, false)
  expect stairs.size == 8 and outlined(world, true) == [at(24, 9)]
  aim_at(edit world, :piazza, at(20, 9))
  expect outlined(world, true) == [at(24, 9), at(19, 9), at(20, 9), at(21, 9)]
  expect world.ask(vec2(20.5, 9.5)) is none
  waiting = outlined(world, true)
  expect waiting == [at(24, 9), at(19, 9), at(20, 9), at(21, 9)]

  aim_at(edit world, :tower, at(14, 4))
  expect outlined(world, true) == waiting + List.filled_by(5, k => at(14, 4 + k))
  expect outlined(world, false) == stairs
  aim_at(edit world, :family, at(30, 13))
  expect outlined(world, true) == waiting + [at(30, 13)]
  expect outlined(world, false).size > stairs.size

  // A finger gets no outline.
  world.pointer = :picking(at(30, 13))
  world.step(0)
  expect outlined(world, true) == waiting and outlined(world, false) == stairs
}

test "nothing new is outlined where a tap would be refused, or before there's a town" {
  var world = world_with_orders()
  before = (outlined(world, true), outlined(world, false))
  for spot in [at(20, 15), at(10, 8), at(14, 12), at(12, 3), at(23, 10), at(8, 25), at(-9, 40)] {
    aim_at(edit world, if spot == at(23, 10) { :tower } else { :family }, spot)
    expect (outlined(world, true), outlined(world, false)) == before
  }

  world.start_on(Slope.level(), 7)
  aim_at(edit world, :family, at(20, 1))
  expect world.outline() is none
}

test "as the town changes under a pointer, a tap always promises just what was last shown" (
  seed: u16,
) {
  set_time_limit(120s)
  var rng = random.new(seed)
  slope = any_hill(edit rng)
  var world = World(slope, seed), spot = at(0, 0)
  for _ in 0..40 {
    if not world.growth.is_founded() { expect world.ask(vec2(20, 0)) is none }
    if rng.chance(0.4) {
      x = rng.between(4, 30)
      spot = at(x, slope.height(x) + rng.below(5))
    }

    if rng.chance(0.3) { world.choose(Choice.all[rng.below(3)]) }
    if rng.chance(0.3) { world.set_pace(Pace.all[rng.below(4)]) }
    world.pointer = :steering(spot)
    world.step(F32(rng.between(1, 50)) / 100)
    if not world.growth.is_founded() { continue }

    var after: World = copy world
    is_accepted = after.ask(middle_of(spot)) is none
    added = after.growth.works[world.growth.works.size..]
    expect is_accepted == (world.outline() is not none) and added == (world.outline() else [])
    if rng.chance(0.2) { world = after }
  }
}

test "pointing everywhere with each choice leaves the town to end as it would have" {
  set_time_limit(120s)
  var world = World(Hill.headland.slope(), 7), rng = random.new(1), shown = Set<Choice>()
  expect world.ask(vec2(24, 0)) is none
  while not world.growth.is_finished {
    x = rng.between(4, 47)
    y = world.growth.town.layout.slope.height(x) + rng.below(8)
    aim_at(edit world, Choice.all[rng.below(3)], at(x, y))
    if world.outline() is not none { shown.add(world.choice) }
    world.step(1)
  }

  town = copy world.growth.town
  expect town == finished_world(Hill.headland.slope()).growth.town and shown.size == 3
  expect (town.families, rooms_of(world).size, town.quarry) == (26, 168, 8)
  expect ask_for(edit world, :piazza, at(5, 20)) == some(:no_stone)
}
