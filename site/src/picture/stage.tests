test "a place on the ground is found again from the picture" {
  ground = each(vec2(0, 0), vec2(-30, 38), vec2(12, 7))
  expect (ground_under(project(ground)) - ground).length() < 0.001
}

expect ground_under(vec2(0, -99)).y.is_near(halving_distance, 0.001)
expect project(vec2(10, 52.5), 4) == vec2(5, horizon - 2)
