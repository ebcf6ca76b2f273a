test "zooming keeps what's under the pointer there" {
  var camera = Camera()
  held = camera.to_picture(vec2(0.3, 0.6))
  camera.steer(vec2(0.3, 0.6), Vec2.zero(), 2)
  expect (camera.to_picture(vec2(0.3, 0.6)) - held).length() < 0.001
  expect camera.view().size.x.is_near(plain_width / 2, 0.001)
}

test "the view can't be dragged off the picture" (moves: List<(i8, i8, u8)>) {
  var camera = Camera()
  camera.resize(each(0.45, 1.6, 3))
  for (x, y, scale) in moves {
    camera.steer(vec2(0.5, 0.5), vec2(F32(x), F32(y)) / 50, F32(scale) / 20)
  }

  (view, bounds) = (camera.view(), camera.bounds())
  (near, far) = (view.top_left - bounds.top_left, bounds.size - view.size)
  expect 0 <= near.x <= far.x + 0.001 and 0 <= near.y <= far.y + 0.001
}
