import ./picture/stage { Cutout, ground_of }

test "each giraffe's lips are at the twig when it bites" {
  var world = World.new(1), bites = 0
  for _ in 0..3000 {
    before = copy world
    world.step(1.0 / 30.0)
    for k, giraffe in before.savanna.herd {
      if world.savanna.herd[k].swallowed == giraffe.swallowed { continue }
      :browsing(berth, some(index), _) = giraffe.activity else panic("it bit without browsing")
      tree = before.savanna.woodland.trees.first_where(tree => tree.place == berth.tree)
      twig = (tree else panic("it bit no tree")).crown.twigs[index]
      tip = Cutout.at(ground_of(berth.tree))
        .to_picture(vec2(meters(twig.offset()), meters(twig.height)))
      expect (before.figures[k].pose(0).lips() - tip).length() < 0.45
      bites += 1
    }
  }

  expect bites > 200
}

test "in a hurry, a second holds six seconds of browsing" {
  var world = World.new(1)
  world.grant(:change_pace)
  for _ in 0..8 { world.step(0.125) }
  expect world.savanna.ticks == opening_ticks + 60
}

test "a narrow window keeps the herd in view" {
  var world = World.new(1)
  world.camera.resize(0.5)
  for _ in 0..12 {
    for _ in 0..100 { world.step(0.1) }
    view = world.camera.view()
    expect world.figures.any(
      figure => 0 < stage.project(figure.ground).x - view.top_left.x < view.size.x
    )
  }
}
