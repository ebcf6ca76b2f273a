import ../rules/helpers { middle_tree, savanna_at, tree_at }

fn carved_tree() -> Tree { tree_at(savanna_at(600), middle_tree) }

test "each cut has a ghost in its giraffe's color, and none is above that giraffe's mark" {
  ghosts = of_tree(carved_tree())
  expect Kin.all.map(kin => ghosts.count(ghost => ghost.color == paint_of(kin)))
    == [0, 40, 0, 9, 37, 11]
  for kin in Kin.all {
    own = ghosts.filter(ghost => ghost.color == paint_of(kin))
    expect own.all(ghost => ghost.center.y + ghost.size.y / 2 < meters(kin.height) + 0.001)
  }
}

test "a twig's ghosts fill the gap from its tip to where it would have ended" {
  tree = carved_tree()
  ghosts = of_tree(tree)
  for twig in tree.crown.twigs {
    for fifth in 0..twig.nips {
      at = vec2(
        meters(Int(twig.wild_offset)) * (0.9 - F32(fifth) * 0.2),
        meters(twig.height) - 0.09,
      )
      length = max(meters(Int(twig.wild_offset)).abs() / 5, 0.07)
      expect ghosts.any(
        ghost => (ghost.center - at).length() < 0.011 and ghost.size.x.is_near(length, 0.011)
      )
    }
  }
}

test "a ghost is a slender twig that thins away from the trunk, and keeps inside its box" {
  for ghost in of_tree(carved_tree()) {
    stem = ghost.stem()
    expect stem.to_radius * 2 < stem.from_radius < min(ghost.size.x / 5, 0.04)
    expect (stem.to.x - stem.from.x) * ghost.center.x >= 0
    expect (stem.to.x - stem.from.x).abs() > ghost.size.x / 2
    for k in 0..=20 {
      x = (F32(k) / 20 - 0.5) * ghost.size.x
      expect [-0.5, 0.5].all(y => ghost.distance(vec2(x, F32(y) * ghost.size.y)) > 0)
    }
  }
}
