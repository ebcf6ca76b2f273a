import ./helpers/playing { press_keys, tickled_by_t }
import ./picture/stage { ground_of }
import ./rules/helpers { is_just_tickled, nias_tree }
import ./rules/plain { Spot }
import ./world { World }

// Zooms in, and moves the view until a place is as near to its middle as it will go.
fn aim_at(edit world: World, place: Spot, height: F32) {
  press_keys(edit world, "plus", times: 10)
  for _ in 0..120 {
    off = stage.project(ground_of(place), height) - world.camera.to_picture(vec2(0.5, 0.5))
    step = world.camera.view().size * 0.05
    if off.x.abs() > step.x {
      press_keys(edit world, if off.x < 0 { "shift+left" } else { "shift+right" })
    }

    if off.y.abs() > step.y {
      press_keys(edit world, if off.y < 0 { "shift+up" } else { "shift+down" })
    }
  }
}

test "the keys alone can tickle any tree" {
  var world = World.new(1)
  world.camera.resize(each(0.5, 1.6, 2.4))
  for _ in 0..4 { press_keys(edit world, "p") }
  for _ in 0..60 { world.step(0.1) }
  expect world.savanna.woodland.trees.all(tree => not is_just_tickled(tree))
  for tree in copy world.savanna.woodland.trees {
    // A nearer tree may hide some of it.
    expect [3, 6, 5, 4, 2, 1].any(height => {
      aim_at(edit world, tree.place, F32(height))
      tickled_by_t(world).place == tree.place
    })
  }
}

test "T and R take the tree whose top is in the middle, and not the one behind it" {
  var world = World.new(1)
  world.camera.resize(1280.0 / 720.0)
  for (keys, times) in [("plus", 4), ("shift+right", 2), ("shift+down", 4)] {
    press_keys(edit world, keys, times: times)
  }

  expect tickled_by_t(world).place == nias_tree
  press_keys(edit world, "r")
  expect world.tree_being_read()?.place == nias_tree
}

test "T tickles a seedling in the middle" {
  var world = World.new(1)
  world.camera.resize(1280.0 / 720.0)
  for (keys, times) in [("plus", 8), ("shift+right", 1), ("p", 1)] {
    press_keys(edit world, keys, times: times)
  }

  for _ in 0..30 { world.step(0.1) }
  seedling = world.savanna.woodland.trees[15]
  expect not seedling.is_grown() and seedling.place.is_within(10, Spot { x: 160, y: 2390 })
  expect tickled_by_t(world).place == seedling.place
}

test "the keys alone can plant wherever there's room" (x: i8, y: u8) {
  set_time_limit(120s)
  var world = World.new(1)
  place = Spot { x: Int(x) * 14, y: 200 + Int(y) * 14 }
  aim_at(edit world, place, 0)

  // A press moves the view by a tenth of the window, so the aim is good to half of that.
  middle = world.camera.to_picture(vec2(0.5, 0.5))
  off = (stage.project(ground_of(place)) - middle) / world.camera.view().size
  expect max(off.x.abs(), off.y.abs()) < 0.0501

  aimed = stage.spot_of(stage.ground_under(middle))
  if world.savanna.woodland.trees.any(tree => tree.place.is_within(620, aimed)) { return }
  press_keys(edit world, "p")
  expect world.savanna.woodland.trees[15].place == aimed
}
