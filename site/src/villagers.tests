import ./hills { Hill }
import ./places { spot_at }
import ./rules/grid { at }
import ./tests/helpers/worlds { run_to_end, world_with_orders }
import ./world { World }

test "a villager walks down, rests, walks home and goes in" {
  person = Villager {
    number: 0,
    line: [vec2(20, 1), vec2(0, 1)],
    length: 10,
    speed: 2,
    first_out: 100,
  }

  times: [F32; 5] = [99, 101, 110, 116, 120]
  expect times.map(time => person.place_at(time)?.x) == [none, some(18), some(10), some(16), none]
}

test "nobody walks through rock, or through a stranger's room" {
  var world = World(Hill.saddle.slope(), 1)
  _ = world.tap(:square(at(30, 0)))
  if each("plain", "with a piazza") != "plain" {
    world.choose(:piazza)
    expect world.tap(:square(at(20, 13))) == :accepted
  }

  world.step(100)
  layout = world.growth.town.layout
  people = of(world.growth.town, Map())
  expect people.size >= 30
  for person in people {
    for tick in 0..400 {
      body = spot_at((person.place_at(F32(tick) * 0.37) else continue) + vec2(0, 0.01))
      owner = layout.pieces.get(body)?.family()
      expect not layout.slope.is_rock(body) and (owner is none or owner == person.number / 3)
    }
  }
}

test "villagers walk through a gateway, and stroll to a piazza from both sides to linger there" {
  set_time_limit(120s)
  var world = world_with_orders()
  run_to_end(edit world)
  var in_gateway = 0, lingerers = List<Villager>()
  for person in world.picture.villagers {
    places = List.filled_by(300, second => person.place_at(world.clock() + F32(second)))
    squares = places.map(place => place.map(feet => spot_at(feet + vec2(0, 0.01))))
    if squares.has(at(14, 4)) { in_gateway += 1 }
    for k in 20..300 {
      if places[k] != places[k - 20] or places[k] != places[k - 10] { continue }
      if squares[k] is some(spot) and 19 <= spot.x <= 21 and spot.y == 9 {
        lingerers.push(person)
        break
      }
    }
  }

  expect in_gateway >= 30 and lingerers.size == 8
  expect lingerers.any(it => it.line[0].x < 19) and lingerers.any(it => it.line[0].x > 22)
}
