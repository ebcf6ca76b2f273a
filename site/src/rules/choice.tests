import random
import ./air { Air }

const west = Spot { x: -1500, y: 2000 }
const middle = Spot { x: 0, y: 2000 }
const east = Spot { x: 1500, y: 2000 }
const eastward = Wind { east: 25, north: 0 }

// The trees are all alike, so that only their places differ.
fn grown(places: [Spot]) -> List<Tree> {
  places.map(place => {
    var rng = random.new(4)
    var planted = Tree.new(0, place, edit rng)
    for _ in 0..tree.growing_ticks { _ = planted.grow() }
    planted
  })
}

fn tree_chosen(herd: [Giraffe], trees: [Tree], blowing: Wind) -> Spot? {
  choose(herd[0], herd, trees, blowing)?.berth.tree
}

test "of two trees that are alike, a giraffe picks the one upwind" {
  (herd, trees) = ([Giraffe.new(:mosi, middle)], grown([west, east]))
  expect tree_chosen(herd, trees, eastward) == west
  expect tree_chosen(herd, trees, Wind { east: -25, north: 5 }) == east
}

test "it goes downwind if the tree upwind is bitter" {
  var trees = grown([west, east])
  for _ in 0..200 {
    trees[0].tickle()
    trees[0].breathe(Air())
  }

  expect tree_chosen([Giraffe.new(:mosi, middle)], trees, eastward) == east
}

test "a mother gives up the better tree to stay near her calf, and the bull doesn't" {
  (calf, trees) = (Giraffe.new(:pip, east), grown([west, east]))
  expect tree_chosen([Giraffe.new(:zuri, middle), calf], trees, eastward) == east
  expect tree_chosen([Giraffe.new(:mosi, middle), calf], trees, eastward) == west
}

test "a taller giraffe doesn't hold one back" {
  herd = [Giraffe.new(:nia, middle), Giraffe.new(:mosi, east), Giraffe.new(:pip, west)]
  expect choose(herd[0], herd, grown([west, east]), eastward)?.companion == Kin.pip
}

expect tree_chosen([Giraffe.new(:mosi, middle)], [], eastward) is none
