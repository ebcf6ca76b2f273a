import ./picture/stage { Cutout, ground_of }

test "each giraffe's lips are at the twig when it bites" {
  var world = World.new(1), bites = 0
  for _ in 0..3000 {
    before = copy world
    world.step(1.0 / 30.0)
    for k, giraffe in before.savanna.herd {
      if world.savanna.herd[k].swallowed == giraffe.swallowed { continue }
      :browsing(berth, some(index), _) = giraffe.activity else panic("it bit without browsing")
      tree = before.savanna.woodland.trees.first_where(tree => tree.place == berth.tree)
      twig = (tree else panic("it bit no tree")).crown.twigs[index]
      tip = Cutout.at(ground_of(berth.tree))
        .to_picture(vec2(meters(twig.offset()), meters(twig.height)))
      expect (before.figures[k].pose(0).lips() - tip).length() < 0.45
      bites += 1
    }
  }

  expect bites > 200
}
