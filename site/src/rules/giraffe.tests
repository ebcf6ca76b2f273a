import random
import ./kin { Side }
import ./wind { Wind }

const trunk = Spot { x: 0, y: 1000 }
const breeze = Wind { east: 25, north: 0 }

// A tree at `trunk`, and another upwind of it.
fn two_trees() -> Woodland {
  var woodland = Woodland(), rng = random.new(4)
  expect woodland.plant(trunk, edit rng) and woodland.plant(Spot { x: -700, y: 1000 }, edit rng)
  for tick in 0..tree.growing_ticks { woodland.tick(breeze, tick) }
  woodland
}

// Sends a giraffe to the tree at `trunk`, and returns it as it turns away.
fn after_a_visit(edit woodland: Woodland, kin: Kin, side: Side) -> Giraffe {
  var giraffe = Giraffe.new(kin, Spot { x: 0, y: 800 })
  for tick in 0..1000 {
    woodland.tick(breeze, tick)
    giraffe.tick(edit woodland)
    if giraffe.activity is :deciding(some(_), _) { return giraffe }
    giraffe.set_out(Berth { tree: trunk, side })
  }

  panic("it never left")
}

test "a giraffe eats until the first mouthful that's below its average" {
  var woodland = two_trees()
  giraffe = after_a_visit(edit woodland, each(Kin.zuri, Kin.jabu), each(Side.west, Side.east))
  mouthfuls = giraffe.appetite.mouthfuls
  expect mouthfuls.size > 8 and mouthfuls[0] == 300
  expect mouthfuls[..mouthfuls.size - 1].all(worth => worth >= 153)
  expect 0 < mouthfuls[mouthfuls.size - 1] < 153
}

test "each giraffe carves its own side of the crown, at its own height" {
  kin = Kin.all[each(0..6)]
  var woodland = two_trees()
  giraffe = after_a_visit(edit woodland, kin, :west)
  nipped = woodland.trees[0].crown.twigs.filter(twig => twig.nips > 0)
  expect nipped.size >= 2 and giraffe.swallowed == nipped.sum(twig => twig.eaten)
  expect nipped.all(
    twig => kin.height * 72 / 100 <= twig.height <= kin.height and twig.offset() <= 0
  )
}

test "a tree that was warned gives less than half as many leaves" {
  var calm = two_trees(), warned = two_trees()
  for tick in 0..150 {
    warned.tickle(1)
    warned.tick(breeze, tick)
  }

  expect after_a_visit(edit warned, :zuri, :east).swallowed * 2
    < after_a_visit(edit calm, :zuri, :east).swallowed
}

test "a giraffe that finds its tree gone moves on" {
  var woodland = Woodland()
  expect after_a_visit(edit woodland, :pip, :west).appetite.mouthfuls == [0]
}

test "a giraffe gets nothing from a tree that dies while it's reaching for a twig" {
  var woodland = two_trees(), giraffe = Giraffe.new(:zuri, trunk)
  while giraffe.activity is not :browsing(_, some(_), _) {
    giraffe.tick(edit woodland)
    giraffe.set_out(Berth { tree: trunk, side: :west })
  }

  while woodland.trees[0].is_grown() { woodland.tick(breeze, 0) }
  while giraffe.activity is :browsing(_, _, _) { giraffe.tick(edit woodland) }
  expect giraffe.appetite.mouthfuls == [0] and woodland.eaten == 0
}

// The leaving rule weighs a mouthful against a second's food elsewhere.
test "a giraffe takes a mouthful a second, or a little longer if it has to move its feet" {
  var woodland = two_trees(), giraffe = Giraffe.new(Kin.all[each(0..6)], trunk), times = List<Int>()
  for tick in 0..300 {
    swallowed = giraffe.swallowed
    giraffe.tick(edit woodland)
    if giraffe.swallowed > swallowed { times.push(tick) }
    giraffe.set_out(Berth { tree: trunk, side: :west })
  }

  gaps = List.filled_by(times.size - 1, k => times[k + 1] - times[k])
  expect gaps.min() == 10 and gaps.all(gap => gap < 30)
}

// Otherwise it would leave a good tree over one thin twig.
test "a giraffe passes over a twig with one leaf, while there are fuller ones" {
  (giraffe, berth) = (Giraffe.new(:zuri, trunk), Berth { tree: trunk, side: :west })
  var browsed = copy two_trees().trees[0]
  anywhere = crown.Reach { feet: trunk, lowest: 0, highest: 900, span: 900 }

  // Only the twigs by the trunk stay full, and the rest grow back one leaf.
  for index in 0..browsed.crown.twigs.size {
    if browsed.crown.twigs[index].offset().abs() < 60 { continue }
    for _ in 0..2 { _ = browsed.bite(index, :zuri, anywhere) }
  }

  for _ in 0..700 { _ = browsed.grow() }
  picked = giraffe.pick_twig(browsed, berth, none) else panic("it found nothing")
  expect browsed.crown.twigs[picked].leaves() == 6
}
