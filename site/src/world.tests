import random
import ./helpers/playing {
  after_wishes, drawn_tips, left_of_a_card, on_tree, pass_seconds, shape_of, tap_at, tickled_by_t,
  world_at,
}
import ./picture/flourishes
import ./picture/stage { ground_of }
import ./rules/helpers { death_second, is_just_tickled, old_tree, tick_at, tree_at }

test "in a hurry, a second holds six seconds of browsing" {
  var world = World.new(1)
  world.grant(:change_pace)
  for _ in 0..8 { world.step(0.125) }
  expect world.savanna.ticks == tick_at(6)
}

test "the buttons tickle and plant where a viewer who has zoomed in can see it" {
  var world = World.new(1)
  world.grant(:steer(vec2(1, 0.3), Vec2.zero(), 3))
  before = copy world.savanna.woodland.trees
  world.grant(:tickle_a_tree)
  world.grant(:plant_a_grove)
  after = world.savanna.woodland.trees
  tickled = after.filter(tree => tree.alarm > 20)
  expect tickled.size == 1 and world.is_in_view(tickled[0].place)
  expect after.size > before.size and after[before.size].place.x > 0
}

test "a tap on a limb that the herd has browsed bare tickles its tree" {
  var world = world_at(14 * 60)
  before = copy world.savanna.woodland.trees
  shape = shape_of(world, before[4])
  tap_at(edit world, shape.cutout.to_picture(shape.bent(shape.limbs()[25].to)))
  expect world.savanna.woodland.trees.size == before.size
  expect is_just_tickled(world.savanna.woodland.trees[4])
}

test "a seedling isn't under a tap where its crown will be" {
  var world = World.new(1)
  expect world.savanna.plant_grove(Spot { x: -2900, y: 3900 }) > 0
  seedling = world.savanna.woodland.trees[15]
  crown = stage.project(ground_of(seedling.place), height: meters(seedling.crown.height))
  expect world.target_at(crown) == :sky
}

fn expect_touched_as_drawn(world: World, tree: Tree) {
  (opacity, tips) = (shape_of(world, tree).opacity(), drawn_tips(world, tree))
  if opacity > 0.5 {
    expect tips.all(tip => world.target_at(tip) is :tree(_) | :giraffe(_))
  }

  for k in 0..100 {
    at = on_tree(tree, F32(k % 10) - 4.5, F32(k / 10) - 1)
    if world.target_at(at) != :tree(tree.place) { continue }
    expect opacity > 0.05 and tips.any(tip => (tip - at).length() < 1.3)
  }
}

test "a tree is under a tap just where it's drawn, as it grows, leans, is carved and fades" {
  set_time_limit(120s)
  var world = World.new(1), ages = Set<Int>()
  for second in 0..20 * 60 {
    if second % 60 == 0 { world.savanna.turn_wind(F64(second / 60) * 3.0, 1.0) }
    pass_seconds(edit world, 1)
    for tree in world.savanna.woodland.trees {
      if tree.is_grown() and second % 240 != 0 { continue }
      expect_touched_as_drawn(world, tree)
      ages.add(if tree.is_grown() { 1 } else if tree.age < tree.lifespan { 0 } else { 2 })
    }
  }

  expect ages.size == 3
}

test "the button tickles a tree in view, even if all of those are being browsed" {
  var world = World.new(1)
  world.grant(:steer(vec2(0.6, 0.6), Vec2.zero(), 5))
  in_view = world.savanna.woodland.trees.filter(tree => world.is_in_view(tree.place))
  expect in_view.size > 0 and in_view.all(tree => tree.alarm > 0)
  expect world.is_in_view(tickled_by_t(world).place)
}

test "the button passes over a dead tree that has all but faded away" {
  world = world_at(death_second + 11)
  expect world.savanna.woodland.trees.any(tree => tree.age >= tree.lifespan + 110)
  expect tickled_by_t(world).is_grown()
}

test "with no tree in the middle, the button tickles a living one, and one in view if there is one" {
  set_time_limit(120s)
  var world = World.new(1)
  world.camera.resize(each(0.5, 1.6))
  for second in 0..20 * 60 {
    match second % 60 {
      0 | 15 => world.grant(:follow_the_next)
      30 => world.grant(:steer(vec2(F32(second % 7) / 6, F32(second % 11) / 10), Vec2.zero(), 2))
      45 => world.grant(:step_back)
      else => {}
    }

    pass_seconds(edit world, 1)
    if world.tree_in_the_middle() is not none { continue }
    living = world.savanna.woodland.trees.filter(tree => tree.is_grown())
    tickled = tickled_by_t(world)
    expect tickled.is_grown()
    expect world.is_in_view(tickled.place) == living.any(tree => world.is_in_view(tree.place))
  }
}

// Returns what was in the middle.
fn expect_keys_to_match_a_finger(world: World) -> Text {
  (middle, unhidden) = (world.camera.aim, World { ..world, figures: [] })
  (by_t, by_r) = (after_wishes(world, [:tickle_a_tree]), after_wishes(world, [:read_the_next]))
  :tree(place) = unhidden.target_at(world.camera.middle()) else {
    nearest_first = world.savanna.woodland.trees.sorted_by(
      tree => (not world.is_in_view(tree.place), world.distance_from_middle(tree.place))
    )
    expect tickled_by_t(world).place == nearest_first.first_where(tree => tree.is_grown())?.place
    expect world.subject is :tree(_) or by_r.subject == :tree(nearest_first[0].number)
    return "no tree"
  }

  tapped = after_wishes(unhidden, [:tap(middle)])
  expect by_t.savanna.woodland == tapped.savanna.woodland and by_t.story.line == tapped.story.line
  if world.subject is :tree(_) { return "a tree beside a card" }
  expect by_r.subject == after_wishes(unhidden, [:press(middle), :hold]).subject
  if world.target_at(world.camera.middle()) is :giraffe(_) { return "a tree with a giraffe" }
  tree = tree_at(world.savanna, place)
  if tree.is_grown() {
    "a grown tree"
  } else if tree.is_dead() {
    "a dead tree"
  } else {
    "a seedling"
  }
}

test "in any steered view, T and R take the tree that a finger finds in the middle, or the nearest" {
  set_time_limit(120s)
  var world = World.new(1), rng = random.new(1), seen = Set<Text>()
  world.camera.resize(each(0.5, 1.6))
  world.clearing = left_of_a_card
  for _ in 0..20 * 60 {
    world.grant(if rng.below(4) == 0 { :read_the_next } else { :step_back })
    pass_seconds(edit world, 1)

    // The view goes to somewhere about a tree, which is a seedling or a dead one if there is one.
    trees = world.savanna.woodland.trees
    tree = trees.first_where(tree => not tree.is_grown()) else trees[rng.below(trees.size)]
    at = stage.project(
      ground_of(tree.place) + vec2(F32(rng.float()) * 6 - 3, 0),
      F32(rng.float()) * 7,
    )
    world.grant(:zoom(F32(rng.between(2, 5))))
    world.grant(
      :steer(world.camera.aim, (world.camera.middle() - at) / world.camera.view().size, 1)
    )
    seen.add(expect_keys_to_match_a_finger(world))
  }

  expect seen.size == 6
}

test "a tap on open grass beyond the plain isn't told that there's no room" {
  var world = World.new(1)
  world.camera.resize(2.1)
  world.grant(:tap(vec2(0.03, 0.5)))
  expect world.story.line == "Acacias won't grow this far out. Try nearer the middle of the plain."
}

test "a tap on the grass plants trees near it, or is told the true reason why not" (
  x: u8,
  y: u8,
  earlier_groves: u8,
) {
  set_time_limit(120s)
  var world = World.new(1)
  world.camera.resize(each(0.5, 2.1))
  for _ in 0..earlier_groves % 6 { world.grant(:plant_a_grove) }
  at = vec2(F32(x) / 255, 0.3 + F32(y) / 365)
  :grass(place) = world.target_at(world.camera.to_picture(at)) else return
  before = world.savanna.woodland.trees.map(tree => tree.place)
  world.grant(:tap(at))
  planted = world.savanna.woodland.trees[before.size..]
  expect planted.all(tree => tree.place.distance_to(place) < 1200)
  expect world.story.line.contains(
    if planted.size > 0 {
      "springs up"
    } else if before.size == 26 {
      "all the trees that it can hold"
    } else if before.any(tree => tree.distance_to(place) <= 620) and place.is_on_plain() {
      "no room"
    } else {
      expect not place.is_on_plain()
      "this far out"
    }
  )
}

const epitaph = "That old tree has died, and has nothing more to say."

fn tap_trunk(edit world: World, place: Spot) {
  shape = shape_of(world, tree_at(world.savanna, place))
  tap_at(edit world, shape.cutout.to_picture(shape.bent(vec2(0, 0.5))))
}

test "a tap on a withering tree is told that it has died, and changes nothing" {
  var world = world_at(death_second + 4)
  var untapped = copy world
  tap_trunk(edit world, old_tree)
  expect world.story.line == epitaph
  expect flourishes.birds_of(shape_of(world, tree_at(world.savanna, old_tree))).is_empty()
  pass_seconds(edit world, 10)
  pass_seconds(edit untapped, 10)
  expect world.savanna.woodland == untapped.savanna.woodland
  expect world.savanna.herd == untapped.savanna.herd
}

test "a tap on a dead tree that's faint, but can still be seen, plants nothing" {
  var world = world_at(death_second + 11)
  world.step(0.25)
  expect 0.1 < shape_of(world, tree_at(world.savanna, old_tree)).opacity() < 0.2
  trees = world.savanna.woodland.trees.size
  tap_trunk(edit world, old_tree)
  expect world.savanna.woodland.trees.size == trees and world.story.line == epitaph
}

test "an alarm that a tree raised while it lived runs its course, and no longer" {
  var world = world_at(death_second - 1), alarms = List<Int>()
  for second in 0..=5 {
    if second is 0 | 2 { tap_trunk(edit world, old_tree) }
    alarms.push(tree_at(world.savanna, old_tree).alarm)
    pass_seconds(edit world, 1)
  }

  expect alarms == [50, 40, 30, 20, 10, 0]
}

test "a seedling that's tickled gives off scent" {
  var world = World.new(1)
  world.grant(:plant_a_grove)

  // The grove's first tree is hidden behind a grown one.
  seedling = world.savanna.woodland.trees[16].place
  pass_seconds(edit world, 2)
  tap_trunk(edit world, seedling)
  pass_seconds(edit world, 1)
  expect not tree_at(world.savanna, seedling).is_grown() and world.story.line == story.tickled
  expect world.savanna.woodland.air.puffs.any(puff => puff.source == seedling)
}

test "from the tick that a tree dies, and for as long as it shows, no tap on it changes anything" {
  set_time_limit(120s)
  var world = World.new(1), taps = 0
  while world.savanna.ticks < 22 * 60 * ticks_per_second {
    world.step(0.1)
    for tree in world.savanna.woodland.trees {
      if tree.age < tree.lifespan or shape_of(world, tree).opacity() <= 0.05 { continue }
      tips = drawn_tips(world, tree)
      at = tips[tree.age * 7 % tips.size]

      // A giraffe or a nearer tree may be in the way.
      if world.target_at(at) is :giraffe(_) { continue }
      if world.target_at(at) is :tree(nearer) and nearer.y < tree.place.y { continue }
      var tapped = copy world
      tapped.tap(at)
      expect tapped.story.line == epitaph and tapped.savanna.woodland == world.savanna.woodland
      taps += 1
    }
  }

  expect taps > 300
}
