import random

const west = Spot { x: -1000, y: 2000 }
const middle = Spot { x: 0, y: 2000 }
const east = Spot { x: 1000, y: 2000 }
const eastward = Wind { east: 25, north: 0 }

fn row_of_trees() -> Woodland {
  var woodland = Woodland(), rng = random.new(1)
  for place in [west, middle, east] { expect woodland.plant(place, edit rng) }
  blow(edit woodland, eastward, tree.growing_ticks)
  woodland
}

fn blow(edit woodland: Woodland, blowing: Wind, ticks: Int) {
  for tick in 0..ticks { woodland.tick(blowing, tick) }
}

fn who_is_wary(woodland: Woodland) -> List<Bool> { woodland.trees.map(tree => tree.wariness > 0) }

test "a false alarm warns the tree downwind once the scent gets there, and costs no leaves" {
  var woodland = row_of_trees()
  woodland.tickle(1)
  blow(edit woodland, eastward, 20)
  expect who_is_wary(woodland) == [false, false, false]
  blow(edit woodland, eastward, 60)
  expect who_is_wary(woodland) == [false, false, true] and woodland.eaten == 0
}

test "a warning that's in the air goes the other way if the wind turns" {
  var woodland = row_of_trees()
  woodland.tickle(1)
  blow(edit woodland, eastward, 15)
  blow(edit woodland, Wind { east: -25, north: 0 }, 80)
  expect who_is_wary(woodland) == [true, false, false]
}

test "a tree can't be planted on another, or off the plain" {
  var woodland = row_of_trees(), rng = random.new(2)
  expect not woodland.plant(Spot { x: 300, y: 2200 }, edit rng)
  expect not woodland.plant(Spot { x: 0, y: -1 }, edit rng)
  expect woodland.trees.size == 3
}

test "an old tree falls with its leaves" {
  var woodland = row_of_trees()
  while woodland.trees.size == 3 {
    blow(edit woodland, eastward, 100)
    woodland.clear_dead_wood()
  }

  expect woodland.trees.size == 2 and woodland.fallen > 400
}
