import ../hills { Hill }
import ../places { spot_at }
import ../rules/grid { Side, at }
import ../rules/layout { wedge }
import ../tests/helpers/worlds { world_with_orders }

test "a wedge is drawn in just the squares that the law keeps clear" {
  room = at(10, 5)
  window = Outlook { side: each(Side.left, Side.right), is_wide: each(false, true) }
  mark = wedge_mark(room, window, sunbeam, 1)
  var lit = Set<Spot>()
  for k in 0..10_000 {
    place = vec2(5.05 + F32(k % 100) / 10, 0.05 + F32(k / 100) / 10)
    if mark.color_at(place, Light(0, pixel: 0.001)).a > 0 { lit.add(spot_at(place)) }
  }

  expect lit == Set.of(wedge(room, window))
}

test "a well is fainter than any part of a wedge, by day and by night" (second: u8) {
  light = Light(F32(second), pixel: 0.01)
  shaft = Mark { ..square_mark(:well, at(11, 8)), color: sunbeam }
  fan = wedge_mark(at(10, 5), Outlook { side: :right }, sunbeam, 1)
  expect 0.05 < shaft.color_at(shaft.at, light).a < fan.color_at(vec2(11.3, 7.85), light).a
}

fn wells_drawn(world: World) -> List<(Int, Int)> {
  spots = of(world).filter(mark => mark.shape == :well).map(mark => spot_at(mark.at))
  spots.map(spot => (spot.x, spot.y)).sorted()
}

// Each square, once, that's in the column beside such a room's window and above its wedge.
fn wells_of(town: Town, is_wanted: fn(Int) -> Bool) -> List<(Int, Int)> {
  var squares = List<(Int, Int)>()
  for spot, piece in town.layout.pieces {
    :room(room) = piece else continue
    x = spot.x + (room.window else continue).side.step
    for y in spot.y + 3..32 {
      if is_wanted(room.family) and not squares.has((x, y)) { squares.push((x, y)) }
    }
  }

  squares.sorted()
}

test "wells are drawn only when they're asked for, and no square twice however many share it" {
  set_time_limit(120s)
  var world = World(Hill.all[each(0..3)].slope(), 7)
  expect world.tap(:square(at(24, 0))) == :accepted
  world.step(150)
  town = copy world.growth.promised
  expect wells_drawn(world) == [] and town.routes.size >= 10
  for family, home in town.routes.keys()[..10] {
    world.pointer = :picking(home)
    expect wells_drawn(world) == wells_of(town, other => other == family)
  }

  world.shows_claims = true
  expect wells_drawn(world) == wells_of(town, _ => true)
}

fn skies_drawn(world: World) -> Set<Spot> {
  Set.of(of(world).filter(mark => mark.shape == :sky).map(mark => spot_at(mark.at)))
}

test "a work's sky is drawn in just its squares, when it or its work is pointed at, or all are" {
  var world = world_with_orders()
  over_piazza = List.filled_by(3 * 23, k => Spot { x: 19 + k % 3, y: 9 + k / 3 })
  from_belfry =
    List.filled_by(14, x => Spot { x, y: 8 }) + List.filled_by(23, k => Spot { x: 14, y: 9 + k })
  expect skies_drawn(world).size == 0
  for (x, y, is_work) in [(20, 15, false), (19, 9, true), (10, 8, false), (14, 6, true)] {
    world.pointer = :picking(Spot { x, y })
    expect skies_drawn(world) == Set.of(if x > 14 { over_piazza } else { from_belfry })
    expect of(world).any(mark => mark.shape == :dot) == is_work
  }

  world.shows_claims = true
  expect skies_drawn(world) == Set.of(over_piazza + from_belfry)
}
