import random
import ./helpers {
  anywhere, bitter_tree, death_second, jabus_tree, northern_tree, old_tree, quiet_tree, run_until,
  savanna_at, second_of, tree_at, walks_to,
}
import ./kin { Berth, Kin }
import ./plain { Spot }
import ./savanna { Savanna }

fn giraffe_of(savanna: Savanna, kin: Kin) -> Giraffe { savanna.herd[Int(kin)] }

fn browses_at(savanna: Savanna, kin: Kin) -> Berth? {
  if giraffe_of(savanna, kin).activity is :browsing(berth, _, _) { berth } else { none }
}

// These are a giraffe's, in a tree's diary.
fn leaves_and_cuts(savanna: Savanna, place: Spot, kin: Kin) -> (Int, Int) {
  diary = tree_at(savanna, place).diary
  (diary.leaves.eaten_by(kin), diary.cuts_by(kin))
}

test "a walker turns for the tree that it's called to, eats there once, and goes its own way" {
  var savanna = savanna_at(15)
  expect walks_to(savanna, :mosi) == jabus_tree
  expect savanna.call(:mosi, old_tree) == :coming(:west)
  run_until(edit savanna, 32)
  expect walks_to(savanna, :mosi) == old_tree
  run_until(edit savanna, 33)
  expect browses_at(savanna, :mosi) == Berth { tree: old_tree, side: :west }
  run_until(edit savanna, 55)
  expect leaves_and_cuts(savanna, old_tree, :mosi) == (48, 16)
    and walks_to(savanna, :mosi) == northern_tree
}

test "two that are called take a side each, and there's no room for a third" {
  var savanna = savanna_at(15)
  expect savanna.call(:mosi, old_tree) == :coming(:west)
  expect savanna.call(:amani, old_tree) == :coming(:east)
  expect savanna.call(:nia, old_tree) == :no_room and walks_to(savanna, :nia) == quiet_tree
  run_until(edit savanna, 55)
  expect [Kin.mosi, :amani, :nia].map(kin => leaves_and_cuts(savanna, old_tree, kin))
    == [(48, 16), (42, 14), (0, 0)]
}

test "a later call replaces an earlier one, even to a bitter tree" {
  var savanna = savanna_at(15)
  expect savanna.call(:mosi, old_tree) == :coming(:west)
  run_until(edit savanna, 20)
  expect savanna.call(:mosi, bitter_tree) == :coming(:west)
  expect not savanna.herd.any(giraffe => giraffe.holds(Berth { tree: old_tree, side: :west }))
  run_until(edit savanna, 26)
  expect walks_to(savanna, :mosi) == bitter_tree
  run_until(edit savanna, 28)
  expect browses_at(savanna, :mosi) == Berth { tree: bitter_tree, side: :west }
  run_until(edit savanna, 35)
  expect leaves_and_cuts(savanna, bitter_tree, :mosi) == (9, 3)
    and leaves_and_cuts(savanna, old_tree, :mosi) == (0, 0)
}

test "refused calls leave the savanna as it is where nobody was called" {
  set_time_limit(120s)
  var savanna = savanna_at(15)
  expect savanna.call(:jabu, jabus_tree) == :already_there
  expect savanna.call(:mosi, jabus_tree) == :on_its_way
  expect savanna.call(:amani, jabus_tree) == :no_room
  run_until(edit savanna, 615)
  uncalled = savanna_at(615)
  expect savanna.herd == uncalled.herd and savanna.woodland == uncalled.woodland
}

test "a giraffe that's eating finishes its visit as it would have, and then comes" {
  var savanna = savanna_at(15), uncalled = savanna_at(15)
  expect savanna.call(:jabu, old_tree) == :coming(:west)

  // Its side is kept for it meanwhile.
  var crowded = copy savanna
  expect crowded.call(:jabu, old_tree) == :on_its_way
  expect crowded.call(:jabu, jabus_tree) == :already_there
  expect crowded.call(:mosi, old_tree) == :coming(:east)

  while walks_to(uncalled, :jabu) is none {
    (called, free) = (giraffe_of(savanna, :jabu), giraffe_of(uncalled, :jabu))
    expect called.activity == free.activity and called.appetite == free.appetite
    savanna.tick()
    uncalled.tick()
  }

  expect walks_to(savanna, :jabu) == old_tree and walks_to(uncalled, :jabu) != old_tree
  expect savanna.choices.any(made => made.kin == :jabu and made.course == :called)
}

test "a giraffe is still at a tree while it pauses, and can be called back once it has set out" {
  var savanna = savanna_at(15)
  while browses_at(savanna, :jabu) is not none { savanna.tick() }
  while walks_to(savanna, :jabu) is none {
    expect savanna.call(:jabu, jabus_tree) == :already_there
    savanna.tick()
  }

  expect savanna.call(:jabu, jabus_tree) is :coming(_) and walks_to(savanna, :jabu) == jabus_tree
}

test "a giraffe that's called back again and again still leaves at the first poor mouthful" {
  var savanna = savanna_at(15), visits = List<(Int, List<Size>)>(), left_at = 0
  while visits.size < 7 {
    second = second_of(savanna)
    if savanna.ticks % 10 == 0 and second <= 65 { _ = savanna.call(:mosi, old_tree) }
    savanna.tick()
    mosi = giraffe_of(savanna, :mosi)
    :deciding(some(left), 0) = mosi.activity else continue
    expect left.tree == (if visits.size < 6 { old_tree } else { Spot { x: 1500, y: 2300 } })
    if left.tree == old_tree { left_at = second }
    visits.push((mosi.appetite.last_standard, mosi.appetite.mouthfuls))
  }

  expect visits.map(((standard, mouthfuls)) => (standard, mouthfuls.size))
    == [(152, 16), (152, 1), (152, 1), (152, 1), (152, 1), (152, 1), (103, 14)]
  expect visits[1..6].map(((_, mouthfuls)) => mouthfuls[0]) == [132, 117, 102, 90, 78]
  expect left_at is 66 | 67
}

test "a giraffe whose tree dies during the walk finds nothing there" {
  var savanna = savanna_at(death_second - 1)
  walker = Kin.all.first_where(kin => walks_to(savanna, kin) is some(goal) and goal != old_tree)
    else panic("nobody is walking")
  swallowed = giraffe_of(savanna, walker).swallowed
  expect savanna.call(walker, old_tree) is :coming(_)
  while walks_to(savanna, walker) == old_tree { savanna.tick() }
  expect browses_at(savanna, walker)?.tree == old_tree
  savanna.tick()
  giraffe = giraffe_of(savanna, walker)
  expect giraffe.appetite.mouthfuls == [0] and giraffe.swallowed == swallowed
}

test "a call lapses if its tree dies before the giraffe has finished eating" {
  var savanna = savanna_at(death_second - 1)
  eater = Kin.all.first_where(kin => browses_at(savanna, kin) is some(at) and at.tree != old_tree)
    else panic("nobody is eating")
  expect savanna.call(eater, old_tree) is :coming(_)
  run_until(edit savanna, death_second)
  expect savanna.lapsed == [eater] and giraffe_of(savanna, eater).call is none
  run_until(edit savanna, death_second + 30)
  expect savanna.herd == savanna_at(death_second + 30).herd
}

const trunk = Spot { x: 0, y: 50 }

// A grown tree, with no leaves for Pip on these sides.
fn tree_stripped_on(sides: [Side]) -> Tree {
  var rng = random.new(4)
  var stripped = Tree.new(0, trunk, edit rng)
  while not stripped.is_grown() { _ = stripped.grow() }
  for index in 0..stripped.crown.twigs.size {
    while sides.any(side => Kin.pip.can_browse(stripped.crown.twigs[index], side)) {
      _ = stripped.bite(index, :pip, anywhere)
    }
  }

  stripped
}

fn pip_at(x: Int) -> Giraffe { Giraffe.new(:pip, Spot { x, y: 4000 }) }

fn called_to(kin: Kin, side: Side) -> Giraffe {
  var giraffe = Giraffe.new(kin, trunk)
  giraffe.heed_call(Berth { tree: trunk, side })
  giraffe
}

test "the shorter walk wins, however slightly, and west wins a tie" {
  expect [-1, 0, 1].map(x => answer(pip_at(x), [], tree_stripped_on([])))
    == [:coming(:west), :coming(:west), :coming(:east)]
}

test "a side with no leaves at its height is no use, and that reason comes before room" {
  (nia, zuri) = (called_to(:nia, :east), called_to(:zuri, :west))
  (half_bare, bare) = (tree_stripped_on([:west]), tree_stripped_on([:west, :east]))
  expect answer(pip_at(-900), [], half_bare) == :coming(:east)
  expect answer(pip_at(-900), [nia], half_bare) == :no_room
  expect answer(pip_at(-900), [nia, zuri], bare) == :no_leaves
  expect answer(called_to(:pip, :west), [nia], bare) == :on_its_way
}

test "a seedling or a dead tree is the first reason of all" {
  var rng = random.new(4)
  var aging = Tree.new(0, trunk, edit rng)
  (pip, nia) = (called_to(:pip, :west), called_to(:nia, :east))
  for _ in 0..49 { _ = aging.grow() }
  expect answer(pip, [pip, nia], aging) == :too_young
  while aging.age < aging.lifespan {
    _ = aging.grow()
    expect (answer(pip, [pip, nia], aging) == :on_its_way) == (aging.age < aging.lifespan)
  }

  expect answer(pip, [pip, nia], aging) == :dead
  var savanna = Savanna.new(1)
  expect savanna.call(:pip, trunk) == :dead
}
