// A tree, which turns bitter when it's nibbled, and wary when it smells that another has been.
import random { Rng }
import ./air { Air }
import ./crown { Crown, Reach }
import ./diary { Cut, Diary }
import ./kin { Kin }
import ./laws
import ./plain { Spot, ticks_per_second }

// Bitterness and wariness are in thousandths. Even the bitterest leaf is worth something.
pub const most_bitter = 900
pub const most_wary = 1000
pub const growing_ticks = 5 * ticks_per_second
pub const withering_ticks = 12 * ticks_per_second
pub const alarm_after_bite = 2 * ticks_per_second
pub const alarm_after_tickle = 5 * ticks_per_second
const ticks_to_regrow_a_leaf = 70 * ticks_per_second

pub type Bitterness = Int where 0 <= it <= most_bitter
pub type Wariness = Int where 0 <= it <= most_wary

// No two trees stand in one place, so its place is also a tree's name. `number` tells it from any
// that stood there before. `alarm` is the number of ticks for which it will go on giving off scent.
pub type Tree {
  pub readonly number: Int,
  pub readonly place: Spot,
  pub readonly crown: Crown,
  pub readonly lifespan: Int,
  pub readonly age: Size = 0,
  pub readonly alarm: Size = 0,
  pub readonly bitterness: Bitterness = 0,
  pub readonly wariness: Wariness = 0,
  pub readonly diary: Diary = Diary(),
}
  claim every method { laws.tree_lasts(old self, self) }

  // Nothing starts or prolongs an alarm in a dead tree.
  claim every method { laws.is_alive(old self) or @alarm <= old @alarm }

  // The diary has each leaf and each length that the crown has lost, just once.
  claim laws.leaves_listed(@diary) == laws.leaves_lost(@crown.twigs)
  claim laws.lists_the_cuts(@diary, @crown.twigs)

// A seedling, which has no leaves yet.
pub fn Tree.new(number: Int, place: Spot, edit rng: Rng) -> Tree {
  claim result.place == place and result.crown.leaves == 0
  claim result.alarm == 0 and result.wariness == 0 and result.bitterness == 0

  height = rng.between(600, 800)
  Tree {
    number,
    place,
    crown: Crown.new(height, height * rng.between(48, 58) / 100, edit rng),
    lifespan: rng.between(15 * 60, 30 * 60) * ticks_per_second,
  }
}

pub fn Tree.is_grown(self) -> Bool { growing_ticks <= @age < @lifespan }

pub fn Tree.is_dead(self) -> Bool { @age >= @lifespan }

pub fn Tree.is_gone(self) -> Bool { @age >= @lifespan + withering_ticks }

// What one leaf is worth to a giraffe, from 10 to 100.
pub fn Tree.sweetness(self) -> Size { (1000 - @bitterness) / 10 }

// Smells the air, and sweetens or sours by one tick's worth.
pub fn Tree.breathe(edit self, air: Air) {
  claim if @wariness > old @wariness { air.scent_at(@place) > 0 }
  claim if air.scent_at(@place) > 0 and old @wariness < most_wary { @wariness > old @wariness }
  claim if @bitterness > old @bitterness { old @alarm > 0 or @wariness > 0 }
  claim if old @alarm > 0 and old @bitterness < most_bitter { @bitterness > old @bitterness }
  claim @alarm == max(old @alarm - 1, 0)
  claim @place == old @place and identical(@crown, old @crown)

  scent = air.scent_at(@place)
  @wariness = if scent > 0 {
    min(@wariness + 1 + min(scent / 14, 24), most_wary)
  } else {
    max(@wariness - 2, 0)
  }

  // A wary tree is a little bitter already, and sours four times as fast when it's bitten.
  if @alarm > 0 {
    @bitterness = min(@bitterness + 3 + @wariness * 9 / most_wary, most_bitter)
    @alarm -= 1
  } else {
    @bitterness += (@wariness * 35 / 100 - @bitterness).clamp(-1, 3)
  }
}

// Grows a tick older, and returns how many leaves sprouted.
pub fn Tree.grow(edit self) -> Size {
  claim @crown.leaves == old @crown.leaves + result
  claim identical(self, Tree { ..old self, crown: @crown, age: @age }) and @age == old @age + 1
  claim laws.only_grows(old @crown, @crown)

  // The twigs take turns, and a seedling's turns come quickly.
  period = if @age < growing_ticks { 7 } else { ticks_to_regrow_a_leaf }
  var grown: Size = 0
  for index in 0..@crown.twigs.size {
    if (@age + index * 263) % period == 0 { grown += @crown.sprout(index) }
  }

  @age += 1
  grown
}

// Enters the scent that's here now in the diary.
pub fn Tree.note_warnings(edit self, air: Air) {
  claim laws.tells_only_of_scent(old self, self, air.puffs)
  claim identical(self, Tree { ..old self, diary: @diary })
  claim identical(@diary.leaves, old @diary.leaves) and @diary.cuts == old @diary.cuts

  if @is_dead() { return }
  for puff in air.puffs {
    if puff.warns(@place) and puff.strength() > 0 { @diary.smell(puff, @age) }
  }
}

// Returns how many leaves came away.
pub fn Tree.bite(edit self, index: Int, kin: Kin, reach: Reach) -> Size {
  require 0 <= index < @crown.twigs.size
  claim @crown.leaves == old @crown.leaves - result
  claim if result > 0 { reach.covers(@place, old @crown.twigs[index]) and @alarm > 0 }
  claim every other: Kin {
    @diary.leaves.eaten_by(other)
      == old @diary.leaves.eaten_by(other) + (if other == kin { result } else { 0 })
  }

  claim identical(self, Tree { ..old self, crown: @crown, alarm: @alarm, diary: @diary })

  if @is_dead() { return 0 }
  nips = @crown.twigs[index].nips
  taken = @crown.bite(@place, index, reach)
  if taken == 0 { return 0 }
  @alarm = max(@alarm, alarm_after_bite)
  @diary.enter_bite(kin, taken, @age)
  if @crown.twigs[index].nips > nips { @diary.enter_cut(Cut { kin, twig: index, nip: nips + 1 }) }
  taken
}

// The tree can't tell a tickle from a bite.
pub fn Tree.tickle(edit self) {
  claim identical(self, Tree { ..old self, alarm: @alarm })
  claim @alarm == (if laws.is_alive(old self) { alarm_after_tickle } else { old @alarm })

  if not @is_dead() { @alarm = alarm_after_tickle }
}
