import random
import ./draw/marks
import ./rules/grid { at }
import ./tests/helpers/slopes { any_hill }
import ./tests/helpers/worlds { rooms_of, run }
import ./walks

fn heights(world: World, from: Int, to: Int) -> List<Int> {
  List.filled_by(to - from + 1, k => Int(world.growth.town.layout.slope.height(from + k)))
}

test "a quick stroke shapes every column that it crosses, apart from the shore" {
  var world = World(Slope.level(), 1)
  world.sculpt(vec2(10.5, 12), vec2(5.5, 2))
  expect heights(world, 5, 11) == [1, 1, 6, 8, 10, 12, 1]
}

test "the hill can't be redrawn under a town, but can once that's been rewound" {
  var world = World(Slope.level(), 1)
  _ = world.invite(vec2(20, 9))
  for _ in 0..20 { world.step(1) }
  world.sculpt(vec2(20, 9), vec2(20, 9))
  expect heights(world, 20, 20) == [1] and not world.tiles.is_empty()

  world.set_pace(:rewind)
  for _ in 0..20 { world.step(1) }
  expect world.tiles.is_empty() and world.villagers.is_empty() and world.pace == :build
  world.sculpt(vec2(20, 9), vec2(20, 9))
  expect heights(world, 20, 20) == [9]
}

// Nobody lives in a room that's gone, and the picture has just the rooms whose stone has landed.
fn expect_picture_is_current(world: World) {
  town = world.growth.town
  walks_home = town.routes.keys().filter_map(room => walks.from_door(town, room))
  for person in world.villagers {
    goal = spot_at(person.line.last() else panic("a line has an end"))
    is_stroller = town.layout.piazza_at(goal) is not none
    expect walks_home.any(line => if is_stroller {
      line[0] == person.line[0]
    } else {
      line == person.line
    })
  }

  landed =
    rooms_of(world).filter_map(((spot, _)) => if world.age_of(spot) >= 0 { spot } else { none })
  expect world.tiles.filter(tile => tile.look == :room).map(tile => spot_at(tile.corner)) == landed
}

test "a room that's taken back while its stone is in the air leaves no villagers behind" {
  var world = World(Slope.level(), 1)
  for family, x in [20, 30] {
    world.set_pace(:hurry)
    expect world.invite(middle_of(at(x, 1))) is none
    while world.growth.families() == family { world.step(0.01) }
    world.set_pace(:pause)
    world.step(0.6)
  }

  // The first room has landed, and none of the second family's stone has.
  expect rooms_of(world).size == 2
  expect world.growth.town.layout.pieces.count((spot, _) => world.age_of(spot) >= 0) == 1
  world.set_pace(:rewind)
  while world.growth.families() == 2 { world.step(0.01) }
  world.set_pace(:pause)
  run(edit world, 5)
  expect world.villagers.size == 3
  expect_picture_is_current(world)
}

test "whatever the viewer does, the picture and the words are about the town that's there" (
  seed: u16,
) {
  set_time_limit(120s)
  var rng = random.new(seed)
  slope = any_hill(edit rng)
  var world = World(slope, seed)
  for _ in 0..80 {
    x = rng.between(4, 24)
    spot = at(x, slope.height(x) + rng.below(4))
    if rng.chance(0.3) {
      if seed % 2 == 1 { world.choose(Choice.all[rng.below(3)]) }
      if world.ask(middle_of(spot)) is some(objection) {
        expect claims.explain(objection, world.growth.promised) != ""
      }
    } else if rng.chance(0.4) {
      world.set_pace(Pace.all[rng.below(4)])
    }

    world.step(F32(rng.between(1, 25)) / 100)
    expect_picture_is_current(world)

    // A rewind leaves no stairs or arches that lead to nobody, and no stump of a tower. After a
    // raise, the newest piece is the storey under the belfry.
    pieces = world.growth.town.layout.pieces
    if world.growth.works.is_empty() and pieces.keys().last() is some(newest) {
      expect pieces.get(newest) is some(:room(_) | :terrace | :piazza | :belfry)
        or (pieces.get(newest) == some(:shaft) and pieces.get(newest.above()) == some(:belfry))
    }

    if claims.on(world.growth, spot) is some(held) { expect held.describe(world.growth) != "" }
    outlined = marks.of(world).filter(mark => mark.shape == :plot).map(mark => spot_at(mark.at))
    expect world.growth.works.all(work => outlined.has(work.spot))
  }
}
