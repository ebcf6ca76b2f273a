import ../rules/plain { Spot }
import ../rules/savanna { Savanna }

fn carved_tree() -> Tree {
  var savanna = Savanna.new(1)
  while savanna.ticks < (45 + 600) * 10 { savanna.tick() }
  index = savanna.woodland.find(Spot { x: -450, y: 2000 }) else panic("no tree stands there")
  savanna.woodland.trees[index]
}

test "each cut has a ghost in its giraffe's color, and none is above that giraffe's mark" {
  ghosts = of_tree(carved_tree())
  expect Kin.all.map(kin => ghosts.count(ghost => ghost.color == paint_of(kin)))
    == [0, 40, 0, 9, 37, 11]
  for kin in Kin.all {
    own = ghosts.filter(ghost => ghost.color == paint_of(kin))
    expect own.all(ghost => ghost.center.y + ghost.size.y / 2 < meters(kin.height) + 0.001)
  }
}

test "a twig's ghosts fill the gap from its tip to where it would have ended" {
  tree = carved_tree()
  ghosts = of_tree(tree)
  for twig in tree.crown.twigs {
    for fifth in 0..twig.nips {
      at = vec2(
        meters(Int(twig.wild_offset)) * (0.9 - F32(fifth) * 0.2),
        meters(twig.height) - 0.06,
      )
      length = max(meters(Int(twig.wild_offset)).abs() / 5, 0.07)
      expect ghosts.any(
        ghost => (ghost.center - at).length() < 0.011 and ghost.size.x.is_near(length, 0.011)
      )
    }
  }
}
