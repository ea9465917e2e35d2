import shading { vec2 }

fn heights(world: World, from: Int, to: Int) -> List<Int> {
  List.filled_by(to - from + 1, k => Int(world.growth.town.layout.slope.height(from + k)))
}

test "a quick stroke shapes every column that it crosses, apart from the shore" {
  var world = World(Slope.level(), 1)
  world.sculpt(vec2(10.5, 12), vec2(5.5, 2))
  expect heights(world, 5, 11) == [1, 1, 6, 8, 10, 12, 1]
}

test "the hill can't be redrawn under a town, but can once that's been rewound" {
  var world = World(Slope.level(), 1)
  _ = world.invite(vec2(20, 9))
  for _ in 0..20 { world.step(1) }
  world.sculpt(vec2(20, 9), vec2(20, 9))
  expect heights(world, 20, 20) == [1] and not world.tiles.is_empty()

  world.pace = :rewind
  for _ in 0..20 { world.step(1) }
  expect world.tiles.is_empty() and world.villagers.is_empty() and world.pace == :build
  world.sculpt(vec2(20, 9), vec2(20, 9))
  expect heights(world, 20, 20) == [9]
}
