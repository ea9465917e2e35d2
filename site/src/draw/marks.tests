import ../rules/grid { Side }
import ../rules/layout { wedge }
import ../world { spot_at }

test "a wedge is drawn in just the squares that the law keeps clear" {
  room = Spot { x: 10, y: 5 }
  window = Outlook { side: each(Side.left, Side.right), is_wide: each(false, true) }
  mark = wedge_mark(room, window, sunbeam, 1)
  var lit = Set<Spot>()
  for k in 0..10_000 {
    place = vec2(5.05 + F32(k % 100) / 10, 0.05 + F32(k / 100) / 10)
    if mark.color_at(place, Light(0, pixel: 0.001)).a > 0 { lit.add(spot_at(place)) }
  }

  expect lit == Set.of(wedge(room, window))
}
