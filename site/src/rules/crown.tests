import random

const trunk = Spot { x: 1000, y: 500 }

fn leafy_crown() -> Crown {
  var rng = random.new(1)
  var crown = Crown.new(700, 280, edit rng)
  for index in 0..crown.twigs.size {
    for _ in 0..twig.full_twig { _ = crown.sprout(index) }
  }

  crown
}

fn strip(edit crown: Crown, reach: Reach) {
  for index in 0..crown.twigs.size {
    for _ in 0..3 { _ = crown.bite(trunk, index, reach) }
  }
}

test "biting at every twig strips only those between the heights that a neck can reach" {
  var crown = leafy_crown()
  strip(edit crown, Reach { feet: trunk, lowest: 300, highest: 450, span: 400 })
  expect crown.twigs.count(twig => twig.leaves() == 0) > 20
  expect crown.twigs.all(twig => twig.leaves() == (if 300 <= twig.height <= 450 { 0 } else { 6 }))
}

test "a giraffe can't eat from across the plain" {
  feet = each(Spot { x: 1700, y: 500 }, Spot { x: 300, y: 500 }, Spot { x: 1000, y: 601 })
  var crown = leafy_crown()
  strip(edit crown, Reach { feet, lowest: 0, highest: 900, span: 300 })
  expect crown == leafy_crown()
}
