// What a tickle does to a seedling, a dying tree and a dead one.
import shading { vec2 }
import test_tabs { css, wait }
import ./helpers/playing { drawn_tips, on_tree, pass_seconds, shape_of, tap_at, world_at }
import ./helpers/tabs { click_pixel, open_without_drawing, pixel_of }
import ./helpers/twin { twin_after }
import ./picture/flourishes
import ./rules/helpers { death_second, old_tree, tick_at, tree_at }
import ./rules/plain { Spot, ticks_per_second }
import ./story
import ./world { World }

const epitaph = "That old tree has died, and has nothing more to say."

fn tap_trunk(edit world: World, place: Spot) {
  shape = shape_of(world, tree_at(world.savanna, place))
  tap_at(edit world, shape.cutout.to_picture(shape.bent(vec2(0, 0.5))))
}

test "a seedling that's tickled gives off scent" {
  var world = World.new(1)
  world.grant(:plant_a_grove)

  // The grove's first tree is hidden behind a grown one.
  seedling = world.savanna.woodland.trees[16].place
  pass_seconds(edit world, 2)
  tap_trunk(edit world, seedling)
  pass_seconds(edit world, 1)
  expect not tree_at(world.savanna, seedling).is_grown() and world.story.line == story.tickled
  expect world.savanna.woodland.air.puffs.any(puff => puff.source == seedling)
}

test "an alarm that a tree raised while it lived runs its course, and no longer" {
  var world = world_at(death_second - 1), alarms = List<Int>()
  for second in 0..=5 {
    if second is 0 | 2 { tap_trunk(edit world, old_tree) }
    alarms.push(tree_at(world.savanna, old_tree).alarm)
    pass_seconds(edit world, 1)
  }

  expect alarms == [50, 40, 30, 20, 10, 0]
}

test "a tap on a withering tree is told that it has died, and changes nothing" {
  var world = world_at(death_second + 4)
  var untapped = copy world
  tap_trunk(edit world, old_tree)
  expect world.story.line == epitaph
  expect flourishes.birds_of(shape_of(world, tree_at(world.savanna, old_tree))).is_empty()
  pass_seconds(edit world, 10)
  pass_seconds(edit untapped, 10)
  expect world.savanna.woodland == untapped.savanna.woodland
  expect world.savanna.herd == untapped.savanna.herd
}

test "a tap on a dead tree that's faint, but can still be seen, plants nothing" {
  var world = world_at(death_second + 11)
  world.step(0.25)
  expect 0.1 < shape_of(world, tree_at(world.savanna, old_tree)).opacity() < 0.2
  trees = world.savanna.woodland.trees.size
  tap_trunk(edit world, old_tree)
  expect world.savanna.woodland.trees.size == trees and world.story.line == epitaph
}

test "from the tick that a tree dies, and for as long as it shows, no tap on it changes anything" {
  set_time_limit(120s)
  var world = World.new(1), taps = 0
  while world.savanna.ticks < 22 * 60 * ticks_per_second {
    world.step(0.1)
    for tree in world.savanna.woodland.trees {
      if tree.age < tree.lifespan or shape_of(world, tree).opacity() <= 0.05 { continue }
      tips = drawn_tips(world, tree)
      at = tips[tree.age * 7 % tips.size]

      // A giraffe or a nearer tree may be in the way.
      if world.sight().target_at(at) is :giraffe(_) { continue }
      if world.sight().target_at(at) is :tree(nearer) and nearer.y < tree.place.y { continue }
      var tapped = copy world
      tap_at(edit tapped, at)
      expect tapped.story.line == epitaph and tapped.savanna.woodland == world.savanna.woodland
      taps += 1
    }
  }

  expect taps > 300
}

test "a tap on a dead tree is told that it has nothing more to say" with test_tabs {
  set_time_limit(12m)
  tab = open_without_drawing()
  dead = tree_at(twin_after(500ms).savanna, old_tree)
  expect dead.lifespan == tick_at(death_second)

  // In a hurry, this comes to 14 minutes and 44 seconds.
  tab.press("h")
  tab.set_frame_rate(5)
  wait(147.2s)
  tab.press("h")
  click_pixel(tab, pixel_of(on_tree(dead, 0, 0.5)))
  wait(400ms)
  expect tab.texts(css(".story")) == [epitaph]
}
