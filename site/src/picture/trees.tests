// What the picture shows of the trees.
import shading { vec2 }
import test_tabs { wait }
import ../helpers/looking {
  color_after_spread, color_in_picture, color_seen_by, colors_of_umbrella, is_bark,
  is_clear_of_leaves, is_giraffe_orange, is_leaf_green, is_plum, is_straw,
}
import ../helpers/playing { on_tree, shape_of }
import ../helpers/tabs { open_savanna, pass_time, spread_fingers }
import ../helpers/twin { pass_time_in_both, twin_after }
import ../rules/helpers { tree_at }
import ../world { World }
import ./stage { Cutout, meters }

test "each tree has a trunk and a shadow, and its leaves are green or plum as the rules say"
    with test_tabs {
  set_time_limit(12m)
  (tab, world) = (open_savanna(), twin_after(500ms))
  trees = world.savanna.woodland.trees
  sweet = trees.first_where(tree => tree.bitterness == 0) else panic("no tree is sweet")
  bitter = trees.max_by(tree => tree.bitterness - tree.wariness) else panic("there are no trees")
  expect colors_of_umbrella(tab, sweet).all(is_leaf_green)

  // Leaves turn a twig at a time, and a few of this tree's haven't yet.
  expect colors_of_umbrella(tab, bitter).count(is_plum) >= 7

  trunk = color_in_picture(tab, on_tree(sweet, 0, 0.4))
  expect trunk.r > trunk.g > trunk.b and trunk.r < 130
  shade = color_in_picture(tab, on_tree(sweet, -2, -1.2))
  expect shade.r + 20 < color_in_picture(tab, on_tree(sweet, -2, -2.2)).r
}

test "a bough that's been browsed is drawn shorter" with test_tabs {
  set_time_limit(12m)
  (tab, before, after) = (open_savanna(), twin_after(500ms), twin_after(14.5s))
  (uneaten, carved) = (before.savanna.woodland.trees[3], after.savanna.woodland.trees[3])
  tips = uneaten.crown.twigs
    .filter(twig => twig.leaves() == 6)
    .map(twig => vec2(meters(twig.offset()), meters(twig.height)))
  lost =
    tips.filter(tip => is_clear_of_leaves(carved, tip)).map(tip => on_tree(carved, tip.x, tip.y))
  dark = lost.filter(at => color_in_picture(tab, at).g < 130)

  pass_time(tab, 14s)
  expect dark.count(at => color_in_picture(tab, at).g > 150) * 2 > dark.size
}

test "a dead tree turns to straw, drops its leaves and fades away" with test_tabs {
  set_time_limit(25m)
  tab = open_savanna()
  tab.set_gpu_drawing(false)
  spread_fingers(tab, 220.0, 90.0)
  for finger in 1..=2 { tab.finger_up(finger: finger) }

  // This is the first tree to die by daylight.
  dying = twin_after(500ms).savanna.woodland.trees[13]
  expect dying.lifespan == 10_000
  tab.press("h")
  tab.set_frame_rate(5)
  wait(158.8s)
  tab.press("h")
  level = meters(dying.crown.height) - 0.3
  crown = List.filled_by(7, k => on_tree(dying, F32(k) * 0.5 - 1.5, level))
  ground = List.filled_by(7, k => on_tree(dying, F32(k) * 0.2 + 0.7, 0))
  var stages = List<(Bool, Bool, Bool)>()
  for time in [1s, 2.6s, 6.6s, 3.2s] {
    pass_time(tab, time)
    straws = [crown, ground].map(
      places => places.count(at => is_straw(color_after_spread(tab, 220.0, 90.0, at)))
    )
    trunk = color_after_spread(tab, 220.0, 90.0, on_tree(dying, 0, 0.9))
    stages.push((straws[0] >= 4, straws[1] >= 4, trunk.r > trunk.g))
  }

  // Each says whether there's straw in the crown, straw on the ground, and a trunk. The last is
  // just before the rules take the tree away.
  expect stages
    == [(false, false, true), (true, false, true), (false, true, true), (false, false, false)]
}

test "a tree fades while it's in front of the followed giraffe, and the others don't"
    with test_tabs {
  set_time_limit(12m)
  tab = open_savanna()
  var world = twin_after(500ms)
  tab.set_gpu_drawing(false)
  for _ in 0..2 {
    tab.press("g")
    world.grant(:follow_the_next)
  }

  pass_time_in_both(tab, edit world, 14.5s)
  trees = world.savanna.woodland.trees
  (in_front, aside) = (on_tree(trees[7], 0, 0.9), on_tree(trees[9], 0, 0.9))
  zuri = world.figures[1].pose(0)
  flank = List.filled_by(9, k => zuri.to_picture(vec2(F32(k) * 0.02 - 0.12, 0.5)))

  // The faint leaves still tint a patch or two of her coat.
  expect flank.count(at => is_giraffe_orange(color_seen_by(world, tab, at))) >= 7
  expect color_seen_by(world, tab, in_front).g > 170 and is_bark(color_seen_by(world, tab, aside))

  tab.press("escape")
  world.grant(:step_back)
  pass_time_in_both(tab, edit world, 200ms)
  expect flank.count(at => is_giraffe_orange(color_seen_by(world, tab, at))) <= 3
  expect is_bark(color_seen_by(world, tab, in_front))
}

test "the tree that a followed giraffe is browsing doesn't fade" {
  var world = World.new(1)
  for _ in 0..600 {
    world.step(0.1)
    for k, giraffe in world.savanna.herd {
      :browsing(berth, _, _) = giraffe.activity else continue
      var shape = shape_of(world, tree_at(world.savanna, berth.tree))
      shape.veil_if_hiding(Cutout.at(world.figures[k].ground))
      expect shape.opacity() == 1
    }
  }
}
