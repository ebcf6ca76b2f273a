// What the picture shows of the giraffes and the starlings.
import test_tabs
import ../helpers/looking { color_in_picture, is_giraffe_orange, shows_giraffe }
import ../helpers/playing { on_tree }
import ../helpers/tabs { open_savanna, pass_time, tab_height }
import ../helpers/twin { pass_time_in_both, twin_after }
import ../rules/helpers { tree_at }
import ../world { World }
import ./acacia { Acacia }
import ./flourishes
import ./stage { meters }

test "the giraffes are drawn where they stand, and are gone from there once they've moved on"
    with test_tabs {
  set_time_limit(12m)
  (tab, first) = (open_savanna(), twin_after(500ms))
  expect first.figures.all(figure => shows_giraffe(tab, figure))

  // A giraffe that faced the wrong way would have its back in much the same place, but not its
  // head.
  cheeks = first.figures.map(figure => figure.pose(0)).map(pose => pose.to_picture(pose.poll))
  expect cheeks.map(at => color_in_picture(tab, at)).count(is_giraffe_orange) >= 5

  pass_time(tab, 20s)
  later = twin_after(20.5s)
  expect later.figures.count(figure => shows_giraffe(tab, figure)) >= 4
  expect first.figures.count(figure => shows_giraffe(tab, figure)) <= 2
}

test "starlings burst from a tickled tree, and a heart rises from a giraffe that keeps company"
    with test_tabs {
  set_time_limit(12m)
  tab = open_savanna()
  pass_time(tab, 7s)
  var world = twin_after(7.5s)
  tab.press("t")
  world.grant(:tickle_a_tree)
  pass_time_in_both(tab, edit world, 1s)

  birds = world.savanna.woodland.trees.flat_map(
    tree => flourishes.birds_of(Acacia.of(tree, world.scene(tab_height), world.between))
  )
  expect birds.map(bird => color_in_picture(tab, bird.at)).count(color => color.b > color.r + 40)
    >= 4

  poses = world.figures.map(figure => figure.pose(0))
  fond = poses.first_where(pose => pose.since_fond < 1) else panic("nobody is keeping company")
  heart = color_in_picture(tab, flourishes.heart_quad(fond).center)
  expect heart.r > 210 and heart.g < 110
}

test "each giraffe's lips are at the twig when it bites" {
  var world = World.new(1), bites = 0
  for _ in 0..3000 {
    before = copy world
    world.step(1.0 / 30.0)
    for k, giraffe in before.savanna.herd {
      if world.savanna.herd[k].swallowed == giraffe.swallowed { continue }
      :browsing(berth, some(index), _) = giraffe.activity else panic("it bit without browsing")
      tree = tree_at(before.savanna, berth.tree)
      twig = tree.crown.twigs[index]
      tip = on_tree(tree, meters(twig.offset()), meters(twig.height))
      expect (before.figures[k].pose(0).lips() - tip).length() < 0.45
      bites += 1
    }
  }

  expect bites > 200
}
