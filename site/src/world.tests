import ./helpers/playing { drawn_tips, on_tree, pass_seconds, shape_of, tap_at, world_at }
import ./picture/flourishes
import ./picture/stage { ground_of }
import ./rules/helpers { death_second, is_just_tickled, old_tree, tick_at, tree_at }

test "in a hurry, a second holds six seconds of browsing" {
  var world = World.new(1)
  world.grant(:change_pace)
  for _ in 0..8 { world.step(0.125) }
  expect world.savanna.ticks == tick_at(6)
}

test "a tap on a limb that the herd has browsed bare tickles its tree" {
  var world = world_at(14 * 60)
  before = copy world.savanna.woodland.trees
  shape = shape_of(world, before[4])
  tap_at(edit world, shape.cutout.to_picture(shape.bent(shape.limbs()[25].to)))
  expect world.savanna.woodland.trees.size == before.size
  expect is_just_tickled(world.savanna.woodland.trees[4])
}

test "a seedling isn't under a tap where its crown will be" {
  var world = World.new(1)
  expect world.savanna.plant_grove(Spot { x: -2900, y: 3900 }) > 0
  seedling = world.savanna.woodland.trees[15]
  crown = stage.project(ground_of(seedling.place), height: meters(seedling.crown.height))
  expect world.sight().target_at(crown) == :sky
}

fn expect_touched_as_drawn(world: World, tree: Tree) {
  (opacity, tips) = (shape_of(world, tree).opacity(), drawn_tips(world, tree))
  if opacity > 0.5 {
    expect tips.all(tip => world.sight().target_at(tip) is :tree(_) | :giraffe(_))
  }

  for k in 0..100 {
    at = on_tree(tree, F32(k % 10) - 4.5, F32(k / 10) - 1)
    if world.sight().target_at(at) != :tree(tree.place) { continue }
    expect opacity > 0.05 and tips.any(tip => (tip - at).length() < 1.3)
  }
}

test "a tree is under a tap just where it's drawn, as it grows, leans, is carved and fades" {
  set_time_limit(120s)
  var world = World.new(1), ages = Set<Int>()
  for second in 0..20 * 60 {
    if second % 60 == 0 { world.savanna.turn_wind(F64(second / 60) * 3.0, 1.0) }
    pass_seconds(edit world, 1)
    for tree in world.savanna.woodland.trees {
      if tree.is_grown() and second % 240 != 0 { continue }
      expect_touched_as_drawn(world, tree)
      ages.add(if tree.is_grown() { 1 } else if tree.age < tree.lifespan { 0 } else { 2 })
    }
  }

  expect ages.size == 3
}

const epitaph = "That old tree has died, and has nothing more to say."

fn tap_trunk(edit world: World, place: Spot) {
  shape = shape_of(world, tree_at(world.savanna, place))
  tap_at(edit world, shape.cutout.to_picture(shape.bent(vec2(0, 0.5))))
}

test "a tap on a withering tree is told that it has died, and changes nothing" {
  var world = world_at(death_second + 4)
  var untapped = copy world
  tap_trunk(edit world, old_tree)
  expect world.story.line == epitaph
  expect flourishes.birds_of(shape_of(world, tree_at(world.savanna, old_tree))).is_empty()
  pass_seconds(edit world, 10)
  pass_seconds(edit untapped, 10)
  expect world.savanna.woodland == untapped.savanna.woodland
  expect world.savanna.herd == untapped.savanna.herd
}

test "a tap on a dead tree that's faint, but can still be seen, plants nothing" {
  var world = world_at(death_second + 11)
  world.step(0.25)
  expect 0.1 < shape_of(world, tree_at(world.savanna, old_tree)).opacity() < 0.2
  trees = world.savanna.woodland.trees.size
  tap_trunk(edit world, old_tree)
  expect world.savanna.woodland.trees.size == trees and world.story.line == epitaph
}

test "an alarm that a tree raised while it lived runs its course, and no longer" {
  var world = world_at(death_second - 1), alarms = List<Int>()
  for second in 0..=5 {
    if second is 0 | 2 { tap_trunk(edit world, old_tree) }
    alarms.push(tree_at(world.savanna, old_tree).alarm)
    pass_seconds(edit world, 1)
  }

  expect alarms == [50, 40, 30, 20, 10, 0]
}

test "a seedling that's tickled gives off scent" {
  var world = World.new(1)
  world.grant(:plant_a_grove)

  // The grove's first tree is hidden behind a grown one.
  seedling = world.savanna.woodland.trees[16].place
  pass_seconds(edit world, 2)
  tap_trunk(edit world, seedling)
  pass_seconds(edit world, 1)
  expect not tree_at(world.savanna, seedling).is_grown() and world.story.line == story.tickled
  expect world.savanna.woodland.air.puffs.any(puff => puff.source == seedling)
}

test "from the tick that a tree dies, and for as long as it shows, no tap on it changes anything" {
  set_time_limit(120s)
  var world = World.new(1), taps = 0
  while world.savanna.ticks < 22 * 60 * ticks_per_second {
    world.step(0.1)
    for tree in world.savanna.woodland.trees {
      if tree.age < tree.lifespan or shape_of(world, tree).opacity() <= 0.05 { continue }
      tips = drawn_tips(world, tree)
      at = tips[tree.age * 7 % tips.size]

      // A giraffe or a nearer tree may be in the way.
      if world.sight().target_at(at) is :giraffe(_) { continue }
      if world.sight().target_at(at) is :tree(nearer) and nearer.y < tree.place.y { continue }
      var tapped = copy world
      tapped.tap(at)
      expect tapped.story.line == epitaph and tapped.savanna.woodland == world.savanna.woodland
      taps += 1
    }
  }

  expect taps > 300
}

// These are here since only this file may reach into a World.

pub fn without_giraffes(world: World) -> World { World { ..world, figures: [] } }
