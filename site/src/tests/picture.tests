// What's drawn of the town and its harbor.
import random
import test_tabs { BrowserTab, wait }
import ../claims
import ../draw/marks
import ../hills { Hill }
import ../places { spot_at }
import ../rules/grid { Spot, at }
import ../rules/pieces { Piece }
import ../rules/slope { Slope }
import ../walks
import ../world { Choice, Pace, World }
import ./helpers/pixels { Color, any_along, color_at, detail, look }
import ./helpers/slopes { any_hill }
import ./helpers/tabs { build_one_room, finished_words, hold_camera, ledger, open_world, tap }
import ./helpers/towns { founded, grow_to_end }
import ./helpers/worlds { rooms_of, run }

// ## It keeps up with the town

// Nobody lives in a room that's gone, and the picture has just the rooms whose stone has landed.
fn expect_picture_is_current(world: World) {
  town = world.growth.town
  walks_home = town.routes.keys().filter_map(room => walks.to_harbor(town, room))
  for person in world.picture.villagers {
    goal = spot_at(person.line.last() else panic("a line has an end"))
    is_stroller = town.layout.piazza_at(goal) is not none
    expect walks_home.any(line => if is_stroller {
      line[0] == person.line[0]
    } else {
      line == person.line
    })
  }

  landed =
    rooms_of(world).filter_map(((spot, _)) => if world.age_of(spot) >= 0 { spot } else { none })
  expect world.picture.tiles.filter(tile => tile.look == :room).map(tile => spot_at(tile.corner))
    == landed
}

test "a room that's taken back while its stone is in the air leaves no villagers behind" {
  var world = World(Slope.level(), 1)
  for family, x in [20, 30] {
    world.set_pace(:hurry)
    expect world.tap(:square(at(x, 1))) == :accepted
    while world.growth.families() == family { world.step(0.01) }
    world.set_pace(:pause)
    world.step(0.6)
  }

  // The first room has landed, and none of the second family's stone has.
  expect rooms_of(world).size == 2
  expect world.growth.town.layout.pieces.count((spot, _) => world.age_of(spot) >= 0) == 1
  world.set_pace(:rewind)
  while world.growth.families() == 2 { world.step(0.01) }
  world.set_pace(:pause)
  run(edit world, 5)
  expect world.picture.villagers.size == 3
  expect_picture_is_current(world)
}

test "whatever the viewer does, the picture and the words are about the town that's there" (
  seed: u16,
) {
  set_time_limit(120s)
  var rng = random.new(seed)
  slope = any_hill(edit rng)
  var world = World(slope, seed)
  for _ in 0..80 {
    x = rng.between(4, 24)
    spot = at(x, slope.height(x) + rng.below(4))
    if rng.chance(0.3) {
      if seed % 2 == 1 { world.choose(Choice.all[rng.below(3)]) }
      if world.tap(:square(spot)) is :refused(objection) {
        expect claims.explain(objection, world.growth.promised) != ""
      }
    } else if rng.chance(0.4) {
      world.set_pace(Pace.all[rng.below(4)])
    }

    world.step(F32(rng.between(1, 25)) / 100)
    expect_picture_is_current(world)

    // A rewind leaves no stairs or arches that lead to nobody, and no stump of a tower. After a
    // raise, the newest piece is the storey under the belfry.
    pieces = world.growth.town.layout.pieces
    if world.growth.queue.is_empty() and pieces.keys().last() is some(newest) {
      expect pieces.get(newest) is some(:room(_) | :terrace | :piazza | :belfry)
        or (pieces.get(newest) == some(:shaft) and pieces.get(newest.above()) == some(:belfry))
    }

    if claims.on(world.growth, spot) is some(held) { expect held.describe(world.growth) != "" }
    outlined = marks.of(world).filter(mark => mark.shape == :plot).map(mark => spot_at(mark.at))
    expect world.growth.queue.all(placement => outlined.has(placement.spot))
  }
}

// ## On the page

// Names the feature that gives a piece away, and says whether the picture has it.
fn feature(tab: BrowserTab, spot: Spot, piece: Piece) -> (Text, Bool) {
  match piece {
    :room(room) if room.door is some(side) =>
      ("door", detail(tab, spot, 0.5 + F64(side.step) * 0.27, 0.45).brightness() < 300)
    :room(room) if room.window is some(window) =>
      ("shutter", detail(tab, spot, 0.5 + F64(window.side.step) * 0.32, 0.5).brightness() < 370)
    :room(_) => ("plaster", detail(tab, spot, 0.12, 0.12).brightness() > 330)
    :arch => ("passage", detail(tab, spot, 0.5, 0.72).brightness() < 300)
    :half_arch(side) =>
      ("haunch", detail(tab, spot, 0.5 + F64(side.step) * 0.38, 0.75).brightness() > 330)
    :stair => ("tread", detail(tab, spot, 0.5, 0.57).is_pale())
    :terrace => ("balustrade", detail(tab, spot, 0.5, 0.22).is_pale())
    else => panic("no work was ordered")
  }
}

test "a finished town is drawn with each kind of piece where the law has it" with test_tabs {
  set_time_limit(600s)
  var twin = founded(Hill.headland.slope(), seed: 7, column: 22)
  grow_to_end(edit twin)

  tab = open_world()
  tap(tab, 22.5, 20)
  tab.click("Hurry")
  wait(55s)
  tab.resize(1120, 760)
  look(tab)
  expect tab.is_visible(finished_words)
  expect ledger(tab)[0] == "{twin.families()}" and ledger(tab)[3] == "{twin.town.quarry}"

  var sightings = Map<Text, List<Bool>>()
  for spot, piece in twin.town.layout.pieces {
    (name, is_seen) = feature(tab, spot, piece)
    sightings.get_or_insert(name, []).push(is_seen)
  }

  // Villagers stand in front of some, most of all on the stairs.
  hidden = sightings.filter((_, seen) => seen.count(it => it) * 3 < seen.size * 2)
  expect sightings.size == 7 and hidden.keys() == []
}

// The stone's path from the quarry to that room, where it's high above the harbor.
fn any_along_arc(tab: BrowserTab, matches: fn(Color) -> Bool) -> Bool {
  for k in 40..110 {
    progress = F64(k) / 150
    height = 3.8 - progress * 2.3 + (progress * 3.1416).sin() * 6
    if matches(color_at(tab, progress * 13.8 - 4.3, height)) { return true }
  }

  false
}

test "stone flies in from the quarry, and then someone in red walks down to the quay"
    with test_tabs {
  set_time_limit(300s)
  tab = open_world()
  build_one_room(tab)
  wait(200ms)
  look(tab)
  expect any_along_arc(tab, color => color.is_pale())
  wait(7s)
  look(tab)
  expect not any_along_arc(tab, color => color.is_pale())
  expect any_along(tab, 1, 1.28, 60, color => color.is_red())
}

test "the harbor has a lighthouse, a rowboat, a sailboat and gulls" with test_tabs {
  set_time_limit(300s)
  tab = open_world()
  look(tab)
  expect color_at(tab, 0.1, 2.85).is_red() and color_at(tab, -1.9, 0.28).is_red()
  expect not color_at(tab, -4.4, 1.3).is_blue() and color_at(tab, -4.4, 1.3).is_pale()

  // One gull is over clear sky about here.
  expect [10.6, 10.7, 10.8].any(y => any_along(tab, 0, y, 15, color => color.r > 185))
}

test "lamps are lit when night falls" with test_tabs {
  set_time_limit(300s)
  tab = open_world()
  hold_camera(tab)
  tap(tab, 22.5, 20)
  wait(7s)
  tab.click("Pause")
  look(tab)
  expect not color_at(tab, 22.23, 9.8).is_lamplit() and not color_at(tab, 0.2, 3.6).is_lamplit()

  wait(118s)
  look(tab)
  expect color_at(tab, -5, 15).b < 150 and color_at(tab, 22.85, 9.1).r < 170
  expect color_at(tab, 22.23, 9.8).is_lamplit() and color_at(tab, 0.2, 3.6).is_lamplit()
}
