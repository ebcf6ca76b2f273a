import random

const place = Spot { x: 0, y: 1000 }

fn grown_tree() -> Tree {
  var rng = random.new(1)
  var tree = Tree.new(0, place, edit rng)
  for _ in 0..growing_ticks { _ = tree.grow() }
  tree
}

fn scented_air() -> Air {
  var air = Air()
  for _ in 0..4 { air.release(Spot { x: 50, y: 1000 }, 1, none) }
  air
}

fn breathe_for(edit tree: Tree, air: Air, seconds: Int) {
  for _ in 0..seconds * ticks_per_second { tree.breathe(air) }
}

fn nibble(edit tree: Tree) {
  expect tree.bite(20, :pip, Reach { feet: place, lowest: 0, highest: 900, span: 500 }) == 3
}

test "a seedling is in full leaf by the time that it's grown" {
  tree = grown_tree()
  expect tree.is_grown() and tree.crown.twigs.all(twig => twig.leaves() == 6)
}

test "a nibbled tree turns bitter, and sweetens again when it's left alone" {
  var tree = grown_tree()
  nibble(edit tree)
  breathe_for(edit tree, Air(), 2)
  expect tree.sweetness() == 94
  breathe_for(edit tree, Air(), 6)
  expect tree.sweetness() == 100
}

test "a warned tree is bitter before it's bitten, and sours faster when it is" {
  var tree = grown_tree()
  breathe_for(edit tree, scented_air(), 15)
  expect tree.sweetness() == 65 and tree.alarm == 0
  nibble(edit tree)
  breathe_for(edit tree, scented_air(), 2)
  expect tree.sweetness() == 41
}

test "leaves grow back, but the browsed shape stays" {
  var tree = grown_tree()
  nibble(edit tree)
  browsed = tree.crown.twigs.map(twig => twig.offset())
  expect browsed != grown_tree().crown.twigs.map(twig => twig.offset())
  for _ in 0..3 * ticks_to_regrow_a_leaf { _ = tree.grow() }
  expect tree.crown.leaves == grown_tree().crown.leaves
  expect tree.crown.twigs.map(twig => twig.offset()) == browsed
}

test "a dead tree gives a bite no leaves, and isn't alarmed by it" {
  var tree = grown_tree()
  while tree.age < tree.lifespan { _ = tree.grow() }
  expect tree.bite(20, :pip, Reach { feet: place, lowest: 0, highest: 900, span: 500 }) == 0
  expect tree.alarm == 0
}
