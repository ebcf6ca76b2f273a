// What a tap finds: a giraffe, a tree or the sky. The grass is in planting.tests.
import shading { vec2 }
import test_tabs { css, wait }
import ./helpers/playing {
  after_wishes, drawn_tips, laptop_world_at, on_tree, opening_line, pass_seconds, shape_of, tap_at,
  world_at,
}
import ./helpers/tabs { click_pixel, open_without_drawing }
import ./helpers/twin { twin_after }
import ./picture/stage { ground_of, meters }
import ./rules/helpers { is_just_tickled }
import ./rules/kin { Kin }
import ./rules/plain { Spot }
import ./rules/tree { Tree }
import ./touch { Wish }
import ./world { World, meddle }

test "a click on a striding giraffe's far leg follows it, and plants nothing" with test_tabs {
  set_time_limit(12m)
  tab = open_without_drawing()
  tab.resize(1280, 720)
  wait(2.5s)
  click_pixel(tab, each((827.0, 440.0), (825.0, 459.0)))
  wait(100ms)
  expect tab.texts(css("aside h2")) == ["Mosi"] and not tab.has_text(css(".story"), "springs up")
}

test "a finger that comes down on a giraffe taps it, though it has walked on when the finger lifts" {
  var world = twin_after(12s)
  world.grant(:change_pace)
  at = world.camera.to_window(world.figures[0].pose(0).to_picture(vec2(-0.17, 0.45)))
  world.grant(:press(at))
  world.step(0.25)
  var unpressed = copy world
  world.grant(:tap(at))
  expect world.followed() == Kin.mosi and world.savanna.woodland.trees.size == 15

  // By then it's open grass there.
  for wish in [Wish.press(at), :tap(at)] { unpressed.grant(wish) }
  expect unpressed.followed() is none and unpressed.savanna.woodland.trees.size > 15
}

test "however long a tap on a giraffe lasts, and whatever moves meanwhile, it only picks a giraffe" (
  kin: Kin,
  start: u8,
  frames_down: u8,
  is_hurrying: Bool,
  is_following: Bool,
) {
  set_time_limit(120s)
  var world = twin_after(100ms * Int(start))
  if is_hurrying { world.grant(:change_pace) }
  if is_following { world.grant(:follow_the_next) }
  at = world.camera.to_window(world.figures[Int(kin)].pose(0).to_picture(vec2(-0.05, 0.5)))
  var quick = copy world
  for wish in [Wish.press(at), :tap(at)] { quick.grant(wish) }
  expect quick.followed() != world.followed()

  world.grant(:press(at))
  for _ in 0..frames_down { world.step(0.02) }
  woodland = copy world.savanna.woodland
  world.grant(:tap(at))
  expect world.followed() == quick.followed() and world.savanna.woodland == woodland
}

test "a tap on the sky plants nothing, opens no card and leaves the story alone" {
  world = laptop_world_at(1)
  sky = vec2(640.0 / 1280.0, 36.0 / 720.0)
  tapped = after_wishes(world, [:press(sky), :tap(sky)])
  expect tapped.savanna.woodland == world.savanna.woodland and not tapped.has_subject()
  expect tapped.story.line == opening_line
}

test "a tap on a limb that the herd has browsed bare tickles its tree" {
  var world = world_at(14 * 60)
  before = copy world.savanna.woodland.trees
  shape = shape_of(world, before[4])
  tap_at(edit world, shape.cutout.to_picture(shape.bent(shape.limbs()[25].to)))
  expect world.savanna.woodland.trees.size == before.size
  expect is_just_tickled(world.savanna.woodland.trees[4])
}

test "a seedling isn't under a tap where its crown will be" {
  var world = World.new(1)
  meddle(edit world, (edit savanna) => {
    expect savanna.plant_grove(Spot { x: -2900, y: 3900 }) > 0
  })

  seedling = world.savanna.woodland.trees[15]
  crown = stage.project(ground_of(seedling.place), height: meters(seedling.crown.height))
  expect world.sight().target_at(crown) == :sky
}

fn expect_touched_as_drawn(world: World, tree: Tree) {
  (opacity, tips) = (shape_of(world, tree).opacity(), drawn_tips(world, tree))
  if opacity > 0.5 {
    expect tips.all(tip => world.sight().target_at(tip) is :tree(_) | :giraffe(_))
  }

  for k in 0..100 {
    at = on_tree(tree, F32(k % 10) - 4.5, F32(k / 10) - 1)
    if world.sight().target_at(at) != :tree(tree.place) { continue }
    expect opacity > 0.05 and tips.any(tip => (tip - at).length() < 1.3)
  }
}

test "a tree is under a tap just where it's drawn, as it grows, leans, is carved and fades" {
  set_time_limit(120s)
  var world = World.new(1), ages = Set<Int>()
  for second in 0..20 * 60 {
    if second % 60 == 0 {
      meddle(edit world, (edit savanna) => savanna.turn_wind(F64(second / 60) * 3.0, 1.0))
    }

    pass_seconds(edit world, 1)
    for tree in world.savanna.woodland.trees {
      if tree.is_grown() and second % 240 != 0 { continue }
      expect_touched_as_drawn(world, tree)
      ages.add(if tree.is_grown() { 1 } else if tree.age < tree.lifespan { 0 } else { 2 })
    }
  }

  expect ages.size == 3
}
