// Worlds to try things on, which have their timing and their picture but no page.
import shading { Vec2 }
import ../../claims
import ../../draw/marks
import ../../hills { Hill }
import ../../places { spot_at }
import ../../rules/grid { Spot, at }
import ../../rules/slope { Slope }
import ../../world { Answer, Choice, World }

pub const three_taps = [at(30, 13), at(40, 19), at(14, 5)]

// Families have been invited to these squares of the Headland.
pub fn tapped(taps: [Spot], seconds_apart: Int = 0) -> World {
  var world = World(Hill.headland.slope(), 7)
  for tap in taps {
    run(edit world, seconds_apart)
    expect world.tap(:square(tap)) == :accepted
  }

  world
}

// Settle has been pressed, and then a piazza and a tower have been ordered.
pub fn world_with_orders() -> World {
  var world = tapped([at(24, 9)])
  world.set_pace(:pause)
  expect ask_for(edit world, :piazza, at(20, 9)) == :accepted and world.choice == :family
  expect ask_for(edit world, :tower, at(14, 4)) == :accepted and world.choice == :family
  expect world.pace == :build
  world
}

// Settle has been pressed, and a tower has been ordered and raised. Nothing is built yet.
pub fn world_with_raises(raises: Int) -> World {
  var world = tapped([at(24, 9)])
  expect ask_for(edit world, :tower, at(14, 4)) == :accepted
  world.choose(:tower)
  for _ in 0..raises {
    world.set_pace(:pause)
    expect world.tap(:square(at(14, 6))) == :accepted
      and world.choice == :tower
      and world.pace == :build
  }

  world
}

// The town as it ends up, once Settle has been pressed.
pub fn finished_world(slope: Slope, seed: Int = 7) -> World {
  var world = World(slope, seed)
  expect world.tap(:square(at(24, 0))) == :accepted
  run_to_end(edit world)
  world
}

// ## Letting time pass

pub fn run(edit world: World, seconds: Int) {
  for _ in 0..seconds * 10 { world.step(0.1) }
}

pub fn run_to_end(edit world: World) {
  while not world.growth.is_finished { world.step(10) }
}

pub fn build_rooms(edit world: World, count: Int) {
  while rooms_of(world).size < count { world.step(0.1) }
}

pub fn build_until(edit world: World, spot: Spot) {
  while not world.growth.town.layout.pieces.has(spot) { world.step(0.05) }
}

// Rewinds until the town has lost something, and gives what's then in the quarry.
pub fn rewind_once(edit world: World) -> Int {
  before = copy world.growth.town.quarry
  world.set_pace(:rewind)
  while world.growth.town.quarry == before { world.step(0.01) }
  world.set_pace(:pause)
  world.growth.town.quarry
}

// ## Tapping and pointing

pub fn ask_for(edit world: World, choice: Choice, spot: Spot) -> Answer {
  world.choose(choice)
  world.tap(:square(spot))
}

// The words in which the tap is refused.
pub fn refusal_at(edit world: World, choice: Choice, spot: Spot) -> Text? {
  :refused(objection) = ask_for(edit world, choice, spot) else return none
  claims.explain(objection, world.growth.promised)
}

pub fn aim_at(edit world: World, choice: Choice, spot: Spot) {
  world.choose(choice)
  world.pointer = :steering(spot)
  world.look_ahead()
}

pub fn words_at(take world: World, spot: Spot) -> Text? {
  world.pointer = :picking(spot)
  (try world.pointed_claim()).describe(world.growth)
}

// ## What there is to see

// Each room's place and family, in the order that they were built.
pub fn rooms_of(world: World) -> List<(Spot, Int)> {
  pieces = world.growth.town.layout.pieces
  pieces.keys().filter_map(spot => (spot, try pieces.get(spot)?.family()))
}

// The squares that are outlined boldly, or else faintly.
pub fn outlined(world: World, is_bold: Bool) -> List<Spot> {
  plots = marks.of(world).filter(mark => mark.shape == :plot and (mark.emphasis == 1) == is_bold)
  plots.map(mark => spot_at(mark.at))
}

pub fn bright_marks(world: World) -> List<(marks.Shape, Vec2)> {
  marks.of(world).filter(mark => mark.emphasis == 1).map(mark => (mark.shape, mark.at))
}
