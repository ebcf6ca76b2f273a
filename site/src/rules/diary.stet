// A tree's diary of who ate it. Nothing in the savanna goes by what's written here.
import ./kin { Kin }

// A number of leaves for each giraffe.
pub type Tally { leaves: [Int; 6] = [0; 6] }

pub fn Tally.new() -> Tally { Tally {} }

pub fn Tally.eaten_by(self, kin: Kin) -> Int { @leaves[Int(kin)] }

pub fn Tally.total(self) -> Int { @leaves.sum() }

fn Tally.add(edit self, kin: Kin, leaves: Int) { @leaves[Int(kin)] += leaves }

pub fn Tally.add_all(edit self, other: Tally) {
  for kin in Kin.all { @add(kin, other.eaten_by(kin)) }
}

// One length that was nipped from a twig. `nip` is 1 for the twig's first, which took its tip.
pub data Cut { kin: Kin, twig: Int, nip: Int }

// `cuts` are in the order that they were made.
pub type Diary { pub readonly leaves: Tally = Tally(), pub readonly cuts: List<Cut> = [] }

pub fn Diary.new() -> Diary { Diary {} }

pub fn Diary.cuts_by(self, kin: Kin) -> Int { @cuts.count(cut => cut.kin == kin) }

pub fn Diary.enter_bite(edit self, kin: Kin, leaves: Int) { @leaves.add(kin, leaves) }

pub fn Diary.enter_cut(edit self, cut: Cut) { @cuts.push(cut) }
