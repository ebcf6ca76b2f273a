const source = Spot { x: 0, y: 2000 }

// The ticks at which a tree smells one puff from the source.
fn ticks_smelled(tree: Spot, blowing: Wind) -> List<Int> {
  var air = Air(), ticks = List<Int>()
  air.release(source, 0, none)
  for tick in 0..=lifetime {
    if air.scent_at(tree) > 0 { ticks.push(tick) }
    air.drift(blowing, tick)
  }

  expect air.puffs.is_empty()
  ticks
}

test "a warning takes time to arrive downwind, and less in a stronger wind" {
  tree = Spot { x: 1200, y: 2000 }
  slow = ticks_smelled(tree, Wind { east: 20, north: 0 }).first() else panic("it never came")
  fast = ticks_smelled(tree, Wind { east: 45, north: 0 }).first() else panic("it never came")
  expect 19 <= fast <= 25 and 38 <= slow <= 62
}

test "a warning never reaches a tree that's upwind" (blowing: Wind) {
  upwind = Spot { x: source.x - blowing.east * 45, y: source.y - blowing.north * 45 }
  expect ticks_smelled(upwind, blowing).is_empty()
}

expect ticks_smelled(Spot { x: 600, y: 3200 }, Wind { east: 25, north: 0 }).is_empty()
expect ticks_smelled(source, Wind { east: 25, north: 0 }).is_empty()
