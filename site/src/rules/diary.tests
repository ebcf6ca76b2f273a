import random
import ./air { Air }
import ./helpers {
  anywhere, bitter_tree, death_second, middle_tree, mosis_tree, most_eaten_tree, nias_tree,
  old_tree, quiet_tree, run_until, savanna_at, tree_at,
}
import ./tree { Tree }
import ./wind { Wind }
import ./woodland { Woodland }

// Each giraffe's leaves and cuts, if it has any.
fn eaters(diary: Diary) -> Text {
  Kin.all
    .map(kin => "{kin.title} {diary.leaves.eaten_by(kin)}/{diary.cuts_by(kin)}")
    .filter(eater => not eater.ends_with(" 0/0"))
    .join(", ")
}

test "at the opening, the diaries already tell who has eaten what" {
  savanna = savanna_at(0)
  expect eaters(tree_at(savanna, most_eaten_tree).diary) == "Amani 51/17, Jabu 49/17"
  expect eaters(tree_at(savanna, mosis_tree).diary) == "Mosi 33/11, Jabu 24/8"
  expect eaters(tree_at(savanna, old_tree).diary) == ""
}

test "ten minutes in, the diaries hold all of the herd's cuts" {
  savanna = savanna_at(600)
  expect savanna.woodland.trees.sum(tree => tree.diary.cuts.size) == 1880
  expect eaters(tree_at(savanna, middle_tree).diary)
    == "Zuri 114/40, Jabu 27/9, Nia 110/37, Pip 33/11"
}

test "a dead tree's diary takes no more, and its leaves are still counted once it has gone" {
  var savanna = savanna_at(death_second)
  last_words = tree_at(savanna, old_tree).diary
  expect eaters(last_words) == "Mosi 57/19, Zuri 66/22, Amani 180/60, Jabu 54/18, Nia 135/44"
  run_until(edit savanna, death_second + 11)
  expect tree_at(savanna, old_tree).diary == last_words and savanna.woodland.gone.total() == 0
  run_until(edit savanna, death_second + 12)
  expect Kin.all.map(kin => savanna.woodland.gone.eaten_by(kin)) == [57, 66, 180, 54, 135, 0]
  expect savanna.herd[Int(Kin.amani)].swallowed == 1474
}

test "a twig can be cut by several giraffes, and a fifth bite adds leaves but no cut" {
  var rng = random.new(1)
  var tree = Tree.new(0, Spot { x: 0, y: 0 }, edit rng)
  for kin in [Kin.nia, :pip, :pip, :jabu, :mosi] {
    while tree.crown.twigs[20].leaves() < 3 { _ = tree.grow() }
    expect tree.bite(20, kin, anywhere) == 3
  }

  // The twig is bare now, so this isn't a bite at all.
  expect tree.bite(20, :zuri, anywhere) == 0
  expect eaters(tree.diary) == "Mosi 3/0, Jabu 3/1, Nia 3/1, Pip 6/2"
  expect tree.diary.cuts.map(cut => (cut.kin, cut.twig, cut.nip))
    == [(:nia, 20, 1), (:pip, 20, 2), (:pip, 20, 3), (:jabu, 20, 4)]
}

// Each warning's cause and sender, newest first.
fn news(diary: Diary) -> List<Text> {
  diary.warnings.reversed()
    .map(warning => "{warning.biter?.title else "False"} {warning.source.x},{warning.source.y}")
}

test "at the opening, one tree has been warned by another that Mosi bit" {
  savanna = savanna_at(0)
  expect news(tree_at(savanna, most_eaten_tree).diary) == ["Mosi 650,1350"]
  expect 60 <= savanna.ticks - tree_at(savanna, most_eaten_tree).diary.warnings[0].age < 70
  expect news(tree_at(savanna, mosis_tree).diary) == []
    and news(tree_at(savanna, old_tree).diary) == []
}

test "a false alarm is entered downwind, once it has had time to get there" {
  var savanna = savanna_at(0)
  savanna.tickle(quiet_tree)
  run_until(edit savanna, 5)
  expect news(tree_at(savanna, nias_tree).diary) == []
  run_until(edit savanna, 15)
  expect news(tree_at(savanna, nias_tree).diary) == ["False -1750,250"]
  expect news(tree_at(savanna, bitter_tree).diary) == ["False -1750,250", "Nia 250,150"]
}

test "a tickle of a tree that's being eaten fools nobody" {
  var savanna = savanna_at(0)
  savanna.tickle(mosis_tree)
  run_until(edit savanna, 15)
  expect savanna.woodland.trees.all(tree => tree.diary.warnings.all(made => made.biter is not none))
  expect news(tree_at(savanna, most_eaten_tree).diary) == ["Mosi 650,1350"]
}

test "ten minutes in, a tree has had eight warnings" {
  savanna = savanna_at(600)
  warnings = tree_at(savanna, middle_tree).diary.warnings
  expect warnings.size == 8
  expect warnings[5..].map(warning => warning.biter) == [some(:amani), some(:nia), some(:jabu)]
}

test "scent is true for just two seconds after a bite, and names the shorter biter in a tie" {
  var woodland = Woodland(), rng = random.new(1)
  expect woodland.plant(Spot { x: 0, y: 0 }, edit rng)
  for _ in 0..50 { woodland.tick(Wind { east: 25, north: 0 }, 0) }
  for twig, kin in each([Kin.nia, :zuri], [Kin.zuri, :nia]) {
    expect woodland.bite(0, twig, kin, anywhere) == 3
  }

  // There's a puff in every tick, since each is called the first. A later bite outranks a shorter.
  woodland.tickle(0)
  for tick in 1..=23 {
    woodland.tick(Wind { east: 25, north: 0 }, 0)
    if tick == 22 { expect woodland.bite(0, 2, :mosi, anywhere) == 3 }
  }

  expect woodland.air.puffs.map(puff => puff.biter)
    == List.filled(20, some(Kin.nia)) + [none, none, some(Kin.mosi)]
}

// Lets one puff lie on a tree for a tick, after some ticks of clean air.
fn smell_after(edit tree: Tree, ticks: Int, sender: Int, biter: Kin?) -> Int {
  var air = Air()
  air.release(Spot { x: 50, y: 0 }, sender, biter)
  for _ in 0..ticks { _ = tree.grow() }
  tree.note_warnings(air)
  tree.diary.warnings.size
}

test "scent is news unless that kind from that sender was here within ten seconds" {
  var rng = random.new(1)
  var tree = Tree.new(0, Spot { x: 0, y: 0 }, edit rng)
  expect smell_after(edit tree, 1, 1, :pip) == 1

  // The ten seconds run from when it was last here, and not from when it was entered.
  for _ in 0..2 { expect smell_after(edit tree, 100, 1, :nia) == 1 }
  expect smell_after(edit tree, 101, 1, :nia) == 2
  expect smell_after(edit tree, 1, 1, none) == 3

  // This is a new tree in the same place.
  expect smell_after(edit tree, 1, 2, none) == 4
  expect smell_after(edit tree, tree.lifespan - tree.age - 1, 3, none) == 5
  expect smell_after(edit tree, 1, 4, none) == 5
}
