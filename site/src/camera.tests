fn sized(window: Vec2) -> Camera {
  var camera = Camera()
  camera.resize(window)
  camera
}

test "a window of any shape shows the whole hill at first" {
  window = each(vec2(1440, 900), vec2(390, 800), vec2(3000, 500))
  (top_left, bottom_right) =
    (sized(window).place_under(Vec2.zero()), sized(window).place_under(window))
  expect top_left.x < 0 and top_left.y > 31.9 and bottom_right.x > 48 and bottom_right.y < 0
}

test "what's grabbed stays under the pointer, and the camera stays put until it's released" {
  var camera = sized(vec2(560, 370))
  camera.drag(vec2(270, 220), vec2(300, 200), 2)
  camera.glide_toward(whole_hill, 60)
  expect (camera.place_under(vec2(320, 200)) - vec2(21, 10)).length() < 0.01

  camera.release()
  camera.glide_toward(whole_hill, 60)
  expect (camera.place_under(vec2(270, 220)) - vec2(20, 10)).length() < 0.01
}

test "a small town is seen from close by, and a large one from afar" {
  expect around([Spot { x: 10, y: 2 }]).high == whole_hill.high / 2
  expect around([Spot { x: 10, y: 2 }, Spot { x: 47, y: 5 }]) == whole_hill
}

test "any square that's brought into view is in the window, at any zoom" (
  squares: List<(u8, u8, u8)>,
) {
  window = each(vec2(1440, 900), vec2(390, 800), vec2(3000, 500))
  var camera = sized(window)
  for (x, y, zoom) in squares {
    place = vec2(F32(Int(x) % columns), F32(Int(y) % rows)) + 0.5
    camera.zoom_at(place, 0.2 + F32(zoom) / 50)
    camera.bring_into_view(place)
    (top_left, bottom_right) = (camera.place_under(Vec2.zero()), camera.place_under(window))
    expect top_left.x <= place.x <= bottom_right.x and bottom_right.y <= place.y <= top_left.y
  }
}
