import random
import ./crown { Reach }
import ./plain { Spot }
import ./savanna { Savanna }
import ./tree { Tree }

// The page opens 45 seconds into the savanna's life, and these times are counted from then.
fn opening() -> Savanna {
  var savanna = Savanna.new(1)
  run_until(edit savanna, 0)
  savanna
}

fn run_until(edit savanna: Savanna, second: Int) {
  while savanna.ticks < (45 + second) * 10 { savanna.tick() }
}

fn diary_at(savanna: Savanna, x: Int, y: Int) -> Diary {
  index = savanna.woodland.find(Spot { x, y }) else panic("no tree stands there")
  savanna.woodland.trees[index].diary
}

// Each giraffe's leaves and cuts, if it has any.
fn meals(diary: Diary) -> Text {
  Kin.all
    .map(kin => "{kin.title} {diary.leaves.eaten_by(kin)}/{diary.cuts_by(kin)}")
    .filter(meal => not meal.ends_with(" 0/0"))
    .join(", ")
}

test "at the opening, the diaries already tell who has eaten what" {
  savanna = opening()
  expect meals(diary_at(savanna, 2150, 1150)) == "Amani 51/17, Jabu 49/17"
  expect meals(diary_at(savanna, 650, 1350)) == "Mosi 33/11, Jabu 24/8"
  expect meals(diary_at(savanna, 2700, 2900)) == ""
}

test "ten minutes in, the diaries hold all of the herd's cuts" {
  var savanna = opening()
  run_until(edit savanna, 600)
  expect savanna.woodland.trees.sum(tree => tree.diary.cuts.size) == 1880
  expect meals(diary_at(savanna, -450, 2000)) == "Zuri 114/40, Jabu 27/9, Nia 110/37, Pip 33/11"
}

test "a dead tree's diary takes no more, and its leaves are still counted once it has gone" {
  var savanna = opening()
  run_until(edit savanna, 880)
  last_words = diary_at(savanna, 2700, 2900)
  expect meals(last_words) == "Mosi 57/19, Zuri 66/22, Amani 180/60, Jabu 54/18, Nia 135/44"
  run_until(edit savanna, 891)
  expect diary_at(savanna, 2700, 2900) == last_words and savanna.woodland.gone.total() == 0
  run_until(edit savanna, 892)
  expect Kin.all.map(kin => savanna.woodland.gone.eaten_by(kin)) == [57, 66, 180, 54, 135, 0]
  expect savanna.herd[Int(Kin.amani)].swallowed == 1474
}

const anywhere = Reach { feet: Spot { x: 0, y: 0 }, lowest: 0, highest: 900, span: 900 }

test "a twig can be cut by several giraffes, and a fifth bite adds leaves but no cut" {
  var rng = random.new(1)
  var tree = Tree.new(Spot { x: 0, y: 0 }, edit rng)
  for kin in [Kin.nia, :pip, :pip, :jabu, :mosi] {
    while tree.crown.twigs[20].leaves() < 3 { _ = tree.grow() }
    expect tree.bite(20, kin, anywhere) == 3
  }

  // The twig is bare now, so this isn't a bite at all.
  expect tree.bite(20, :zuri, anywhere) == 0
  expect meals(tree.diary) == "Mosi 3/0, Jabu 3/1, Nia 3/1, Pip 6/2"
  expect tree.diary.cuts.map(cut => (cut.kin, cut.twig, cut.nip))
    == [(:nia, 20, 1), (:pip, 20, 2), (:pip, 20, 3), (:jabu, 20, 4)]
}
