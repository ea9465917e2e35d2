import ./rules/grid { at }
import ./rules/slope { Slope }

test "feet zigzag down a stair tower" {
  var town = Town(Slope.level())
  town.build(at(8, 1), :stair)
  town.build(at(8, 2), :stair)
  line = footsteps(town.layout, [at(8, 3), at(8, 2), at(8, 1), at(7, 1)])
  expect line.map(point => "{point.x.to_fixed(1)} {point.y.to_fixed(0)}")
    == ["8.1 3", "8.9 2", "8.9 2", "8.1 1", "7.5 1"]
}

test "a point along a line turns its corners, and stops at its end" {
  line = [vec2(0, 0), vec2(2, 0), vec2(2, 0), vec2(2, 2)]
  expect point_along(line, 3) == vec2(2, 1) and point_along(line, 4.5) is none
}
