// A tree's diary of who ate it and who warned it. Nothing in the savanna goes by what's written
// here. Its times are the tree's own age, in ticks.
import ./air { Puff }
import ./kin { Kin }
import ./plain { Spot, ticks_per_second }

const ticks_of_true_scent = 2 * ticks_per_second
const ticks_of_old_news = 10 * ticks_per_second

// A number of leaves for each giraffe.
pub type Tally { leaves: [Int; 6] = [0; 6] }

pub fn Tally.new() -> Tally { Tally {} }

pub fn Tally.eaten_by(self, kin: Kin) -> Int { @leaves[Int(kin)] }

pub fn Tally.total(self) -> Int { @leaves.sum() }

fn Tally.add(edit self, kin: Kin, leaves: Int) { @leaves[Int(kin)] += leaves }

pub fn Tally.add_all(edit self, other: Tally) {
  for kin in Kin.all { @add(kin, other.eaten_by(kin)) }
}

// One length that was nipped from a twig. `nip` is 1 for the twig's first, which took its tip.
pub data Cut { kin: Kin, twig: Int, nip: Int }

// `sender` is the number of the tree that stood at `source`. A false alarm has no biter.
pub data Warning { sender: Int, source: Spot, biter: Kin?, age: Int }

data Bite { kin: Kin, age: Int }

// A sender's true scent and its false scent are told apart.
data Scent { sender: Int, is_true: Bool }

// `cuts` and `warnings` are in the order that they came.
pub type Diary {
  pub readonly leaves: Tally = Tally(),
  pub readonly cuts: List<Cut> = [],
  pub readonly warnings: List<Warning> = [],
  latest_bite: Bite? = none,
  last_smelled: Map<Scent, Int> = Map(),
}

pub fn Diary.new() -> Diary { Diary {} }

pub fn Diary.cuts_by(self, kin: Kin) -> Int { @cuts.count(cut => cut.kin == kin) }

pub fn Diary.enter_bite(edit self, kin: Kin, leaves: Int, age: Int) {
  @leaves.add(kin, leaves)
  if @latest_bite is some(other) and other.age == age and other.kin.height < kin.height { return }
  @latest_bite = Bite { kin, age }
}

pub fn Diary.enter_cut(edit self, cut: Cut) { @cuts.push(cut) }

// Who's named by the scent that the tree lets go at this age.
pub fn Diary.biter(self, age: Int) -> Kin? {
  bite = try @latest_bite
  if age - bite.age <= ticks_of_true_scent { bite.kin } else { none }
}

pub fn Diary.smell(edit self, puff: Puff, age: Int) {
  scent = Scent { sender: puff.sender, is_true: puff.biter is not none }
  is_old_news = @last_smelled.get(scent) is some(then) and age - then <= ticks_of_old_news
  @last_smelled[scent] = age
  if is_old_news { return }
  @warnings.push(Warning { sender: puff.sender, source: puff.source, biter: puff.biter, age })
}
