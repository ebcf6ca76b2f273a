expect Spot { x: 100, y: 100 }.distance_to(Spot { x: 400, y: 500 }) == 500
expect Spot { x: 0, y: 0 }.toward(Spot { x: -300, y: 400 }, 20) == Spot { x: -12, y: 16 }
expect Spot { x: 3000, y: 4000 }.is_on_plain() and not Spot { x: 3000, y: 0 }.is_on_plain()

test "a walk always arrives" (x: i8, y: i8) {
  goal = Spot { x: Int(x) * 9, y: Int(y) * 7 }
  var walker = Spot { x: 0, y: 0 }
  for _ in 0..200 { walker = walker.toward(goal, 10) }
  expect walker == goal
}
