import random
import shading { vec2 }
import ./helpers/playing {
  after_wishes, aim_at, laptop_world_at, left_of_a_card, open_tree, pass_seconds, press_keys,
  read_at, tickled_by_t, world_at,
}
import ./picture/acacia
import ./picture/stage { ground_of }
import ./rules/helpers { death_second, is_just_tickled, middle_tree, nias_tree, old_tree, tree_at }
import ./world { World, without_giraffes }

test "the keys alone can tickle any tree" {
  var world = World.new(1)
  world.camera.resize(each(0.5, 1.6, 2.4))
  for _ in 0..4 { press_keys(edit world, "p") }
  for _ in 0..60 { world.step(0.1) }
  expect world.savanna.woodland.trees.all(tree => not is_just_tickled(tree))
  for tree in copy world.savanna.woodland.trees {
    // A nearer tree may hide some of it.
    expect [3, 6, 5, 4, 2, 1].any(height => {
      aim_at(edit world, tree.place, F32(height))
      tickled_by_t(world).place == tree.place
    })
  }
}

test "T and R take the tree whose top is in the middle, and not the one behind it" {
  var world = laptop_world_at(0)
  for (keys, times) in [("plus", 4), ("shift+right", 2), ("shift+down", 4)] {
    press_keys(edit world, keys, times: times)
  }

  expect tickled_by_t(world).place == nias_tree
  press_keys(edit world, "r")
  expect world.tree_being_read()?.place == nias_tree
}

test "T tickles a seedling in the middle" {
  var world = laptop_world_at(0)
  for (keys, times) in [("plus", 8), ("shift+right", 1), ("p", 1)] {
    press_keys(edit world, keys, times: times)
  }

  for _ in 0..30 { world.step(0.1) }
  seedling = world.savanna.woodland.trees[15]
  expect not seedling.is_grown() and seedling.place.is_within(10, Spot { x: 160, y: 2390 })
  expect tickled_by_t(world).place == seedling.place
}

test "reading starts with the most eaten tree, and goes from west to east and round again" {
  var world = World.new(1), places = List<(Int, Int)>()
  for _ in 0..16 {
    world.grant(:read_the_next)
    place = open_tree(world).place
    places.push((place.x, place.y))
  }

  expect places == [
    (2150, 1150), (2700, 2900), (-2700, 3000), (-1950, 1350), (-1750, 250), (-1600, 2700),
    (-950, 750), (-900, 3900), (-450, 2000), (250, 150), (450, 3300), (650, 1350), (1500, 450),
    (1500, 2300), (1900, 3950), (2150, 1150),
  ]
}

test "in a steered view, reading starts with the tree in the middle, and goes on from it" {
  var world = World.new(1)
  at = world.camera.to_window(stage.project(ground_of(middle_tree), height: 3))
  world.grant(:steer(vec2(0.5, 0.5), vec2(0.5, 0.5) - at, 4))
  world.grant(:read_the_next)
  expect open_tree(world).place == middle_tree and not world.camera.is_steered
  world.grant(:zoom(1.25))
  world.grant(:read_the_next)
  expect open_tree(world).place == nias_tree
}

test "the keys zoom about the tree that's being read, and then tickle it" {
  var world = World.new(1)
  world.clearing = left_of_a_card
  read_at(edit world, old_tree)
  pass_seconds(edit world, 3)
  extent = acacia.extent(open_tree(world))
  world.grant(:zoom(F32(each(0.3, 0.8, 1.25))))
  expect (world.camera.to_window(extent.middle()) - vec2(0.35, 0.5)).length() < 0.01
  world.grant(:tickle_a_tree)
  expect is_just_tickled(open_tree(world))
}

test "in a view that's left alone, T tickles the calm tree that's farthest upwind" {
  var world = laptop_world_at(each(0, 1, 2))
  for (x, y) in [(-2700, 3000), (-1950, 1350), (-1750, 250), (-1600, 2700)] {
    press_keys(edit world, "t")
    expect is_just_tickled(tree_at(world.savanna, Spot { x, y }))
    pass_seconds(edit world, 1)
  }
}

test "the buttons tickle and plant where a viewer who has zoomed in can see it" {
  var world = World.new(1)
  world.grant(:steer(vec2(1, 0.3), Vec2.zero(), 3))
  before = copy world.savanna.woodland.trees
  world.grant(:tickle_a_tree)
  world.grant(:plant_a_grove)
  after = world.savanna.woodland.trees
  tickled = after.filter(tree => tree.alarm > 20)
  expect tickled.size == 1 and is_in_view(tickled[0].place, world.camera)
  expect after.size > before.size and after[before.size].place.x > 0
}

test "the button tickles a tree in view, even if all of those are being browsed" {
  var world = World.new(1)
  world.grant(:steer(vec2(0.6, 0.6), Vec2.zero(), 5))
  in_view = world.savanna.woodland.trees.filter(tree => is_in_view(tree.place, world.camera))
  expect in_view.size > 0 and in_view.all(tree => tree.alarm > 0)
  expect is_in_view(tickled_by_t(world).place, world.camera)
}

test "the button passes over a dead tree that has all but faded away" {
  world = world_at(death_second + 11)
  expect world.savanna.woodland.trees.any(tree => tree.age >= tree.lifespan + 110)
  expect tickled_by_t(world).is_grown()
}

test "with no tree in the middle, the button tickles a grown one, and one in view if there is one" {
  set_time_limit(120s)
  var world = World.new(1)
  world.camera.resize(each(0.5, 1.6))
  for second in 0..20 * 60 {
    match second % 60 {
      0 | 15 => world.grant(:follow_the_next)
      30 => world.grant(:steer(vec2(F32(second % 7) / 6, F32(second % 11) / 10), Vec2.zero(), 2))
      45 => world.grant(:step_back)
      else => {}
    }

    pass_seconds(edit world, 1)
    if world.camera.is_steered and world.sight().tree_under(world.camera.middle()) is not none {
      continue
    }

    grown = world.savanna.woodland.trees.filter(tree => tree.is_grown())
    tickled = tickled_by_t(world)
    expect tickled.is_grown()
    expect is_in_view(tickled.place, world.camera)
      == grown.any(tree => is_in_view(tree.place, world.camera))
  }
}

// Returns what was in the middle.
fn expect_keys_to_match_a_finger(world: World) -> Text {
  (middle, unhidden) = (world.camera.aim, without_giraffes(world))
  (by_t, by_r) = (after_wishes(world, [:tickle_a_tree]), after_wishes(world, [:read_the_next]))
  :tree(place) = unhidden.sight().target_at(world.camera.middle()) else {
    nearest_first = world.savanna.woodland.trees.sorted_by(
      tree => (
        not is_in_view(tree.place, world.camera),
        distance_from_middle(tree.place, world.camera),
      )
    )
    expect tickled_by_t(world).place == nearest_first.first_where(tree => tree.is_grown())?.place
    expect world.subject is :tree(_) or by_r.subject == :tree(nearest_first[0].number)
    return "no tree"
  }

  tapped = after_wishes(unhidden, [:tap(middle)])
  expect by_t.savanna.woodland == tapped.savanna.woodland and by_t.story.line == tapped.story.line
  if world.subject is :tree(_) { return "a tree beside a card" }
  expect by_r.subject == after_wishes(unhidden, [:press(middle), :hold]).subject
  if world.sight().target_at(world.camera.middle()) is :giraffe(_) {
    return "a tree with a giraffe"
  }

  tree = tree_at(world.savanna, place)
  if tree.is_grown() {
    "a grown tree"
  } else if tree.is_dead() {
    "a dead tree"
  } else {
    "a seedling"
  }
}

test "in any steered view, T and R take the tree that a finger finds in the middle, or the nearest" {
  set_time_limit(120s)
  var world = World.new(1), rng = random.new(1), seen = Set<Text>()
  world.camera.resize(each(0.5, 1.6))
  world.clearing = left_of_a_card
  for _ in 0..20 * 60 {
    world.grant(if rng.below(4) == 0 { :read_the_next } else { :step_back })
    pass_seconds(edit world, 1)

    // The view goes to somewhere about a tree, which is a seedling or a dead one if there is one.
    trees = world.savanna.woodland.trees
    tree = trees.first_where(tree => not tree.is_grown()) else trees[rng.below(trees.size)]
    at = stage.project(
      ground_of(tree.place) + vec2(F32(rng.float()) * 6 - 3, 0),
      F32(rng.float()) * 7,
    )
    world.grant(:zoom(F32(rng.between(2, 5))))
    world.grant(
      :steer(world.camera.aim, (world.camera.middle() - at) / world.camera.view().size, 1)
    )
    seen.add(expect_keys_to_match_a_finger(world))
  }

  expect seen.size == 6
}
