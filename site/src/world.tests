import ./rules/helpers { tick_at }

test "in a hurry, a second holds six seconds of browsing" {
  var world = World.new(1)
  world.grant(:change_pace)
  for _ in 0..8 { world.step(0.125) }
  expect world.savanna.ticks == tick_at(6)
}

// These two helpers are here because no other file may change these fields of a World.
pub fn meddle(edit world: World, change: fn(edit Savanna)) { change(edit world.savanna) }

pub fn without_giraffes(world: World) -> World { World { ..world, figures: [] } }
