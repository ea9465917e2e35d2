import shading { vec2 }
import ./hills { Hill }
import ./world { World, spot_at }

test "a villager walks down, rests, walks home and goes in" {
  person = Villager {
    number: 0,
    line: [vec2(20, 1), vec2(0, 1)],
    length: 10,
    speed: 2,
    first_out: 100,
  }

  times: [F32; 5] = [99, 101, 110, 116, 120]
  expect times.map(time => person.place_at(time)?.x) == [none, some(18), some(10), some(16), none]
}

test "nobody walks through rock, or through a stranger's room" {
  var world = World(Hill.saddle.slope(), 1)
  _ = world.invite(vec2(30, 0))
  world.step(100)
  layout = world.growth.town.layout
  people = of(world.growth.town, Map())
  expect people.size >= 30
  for person in people {
    for tick in 0..400 {
      body = spot_at((person.place_at(F32(tick) * 0.37) else continue) + vec2(0, 0.01))
      owner = layout.pieces.get(body)?.family()
      expect not layout.slope.is_rock(body) and (owner is none or owner == person.number / 3)
    }
  }
}
