// What T, P and R aim at.
import shading { vec2 }
import ./helpers/playing {
  laptop_world_at, left_of_a_card, open_tree, pass_seconds, press_keys, read_at, tickled_by_t,
}
import ./picture/acacia
import ./picture/stage { ground_of }
import ./rules/helpers { is_just_tickled, middle_tree, nias_tree, old_tree, tree_at }
import ./rules/plain { Spot }
import ./world { World }

// Zooms in, and moves the view until a place is as near to its middle as it will go.
fn aim_at(edit world: World, place: Spot, height: F32) {
  press_keys(edit world, "plus", times: 10)
  for _ in 0..120 {
    off = stage.project(ground_of(place), height) - world.camera.to_picture(vec2(0.5, 0.5))
    step = world.camera.view().size * 0.05
    if off.x.abs() > step.x {
      press_keys(edit world, if off.x < 0 { "shift+left" } else { "shift+right" })
    }

    if off.y.abs() > step.y {
      press_keys(edit world, if off.y < 0 { "shift+up" } else { "shift+down" })
    }
  }
}

test "the keys alone can tickle any tree" {
  var world = World.new(1)
  world.camera.resize(each(0.5, 1.6, 2.4))
  for _ in 0..4 { press_keys(edit world, "p") }
  for _ in 0..60 { world.step(0.1) }
  expect world.savanna.woodland.trees.all(tree => not is_just_tickled(tree))
  for tree in copy world.savanna.woodland.trees {
    // A nearer tree may hide some of it.
    expect [3, 6, 5, 4, 2, 1].any(height => {
      aim_at(edit world, tree.place, F32(height))
      tickled_by_t(world).place == tree.place
    })
  }
}

test "T and R take the tree whose top is in the middle, and not the one behind it" {
  var world = laptop_world_at(0)
  for (keys, times) in [("plus", 4), ("shift+right", 2), ("shift+down", 4)] {
    press_keys(edit world, keys, times: times)
  }

  expect tickled_by_t(world).place == nias_tree
  press_keys(edit world, "r")
  expect world.tree_being_read()?.place == nias_tree
}

test "T tickles a seedling in the middle" {
  var world = laptop_world_at(0)
  for (keys, times) in [("plus", 8), ("shift+right", 1), ("p", 1)] {
    press_keys(edit world, keys, times: times)
  }

  for _ in 0..30 { world.step(0.1) }
  seedling = world.savanna.woodland.trees[15]
  expect not seedling.is_grown() and seedling.place.is_within(10, Spot { x: 160, y: 2390 })
  expect tickled_by_t(world).place == seedling.place
}

test "the keys alone can plant wherever there's room" (x: i8, y: u8) {
  set_time_limit(120s)
  var world = World.new(1)
  place = Spot { x: Int(x) * 14, y: 200 + Int(y) * 14 }
  aim_at(edit world, place, 0)

  // A press moves the view by a tenth of the window, so the aim is good to half of that.
  middle = world.camera.to_picture(vec2(0.5, 0.5))
  off = (stage.project(ground_of(place)) - middle) / world.camera.view().size
  expect max(off.x.abs(), off.y.abs()) < 0.0501

  aimed = stage.spot_of(stage.ground_under(middle))
  if world.savanna.woodland.trees.any(tree => tree.place.is_within(620, aimed)) { return }
  press_keys(edit world, "p")
  expect world.savanna.woodland.trees[15].place == aimed
}

test "reading starts with the most eaten tree, and goes from west to east and round again" {
  var world = World.new(1), places = List<(Int, Int)>()
  for _ in 0..16 {
    world.grant(:read_the_next)
    place = open_tree(world).place
    places.push((place.x, place.y))
  }

  expect places == [
    (2150, 1150), (2700, 2900), (-2700, 3000), (-1950, 1350), (-1750, 250), (-1600, 2700),
    (-950, 750), (-900, 3900), (-450, 2000), (250, 150), (450, 3300), (650, 1350), (1500, 450),
    (1500, 2300), (1900, 3950), (2150, 1150),
  ]
}

test "in a steered view, reading starts with the tree in the middle, and goes on from it" {
  var world = World.new(1)
  at = world.camera.to_window(stage.project(ground_of(middle_tree), height: 3))
  world.grant(:steer(vec2(0.5, 0.5), vec2(0.5, 0.5) - at, 4))
  world.grant(:read_the_next)
  expect open_tree(world).place == middle_tree and not world.camera.is_steered
  world.grant(:zoom(1.25))
  world.grant(:read_the_next)
  expect open_tree(world).place == nias_tree
}

test "the keys zoom about the tree that's being read, and then tickle it" {
  var world = World.new(1)
  world.clearing = left_of_a_card
  read_at(edit world, old_tree)
  pass_seconds(edit world, 3)
  extent = acacia.extent(open_tree(world))
  world.grant(:zoom(F32(each(0.3, 0.8, 1.25))))
  expect (world.camera.to_window(extent.middle()) - vec2(0.35, 0.5)).length() < 0.01
  world.grant(:tickle_a_tree)
  expect is_just_tickled(open_tree(world))
}

test "in a view that's left alone, T tickles the calm tree that's farthest upwind" {
  var world = laptop_world_at(each(0, 1, 2))
  for (x, y) in [(-2700, 3000), (-1950, 1350), (-1750, 250), (-1600, 2700)] {
    press_keys(edit world, "t")
    expect is_just_tickled(tree_at(world.savanna, Spot { x, y }))
    pass_seconds(edit world, 1)
  }
}
