// A tree's crown of twigs, and the part of it that a giraffe can reach.
import random { Rng }
import ./laws
import ./plain { Spot }
import ./twig { Twig }

pub const lowest_twig = 215
const row_gap = 22
const twig_gap = 40

// How far north or south of a trunk a giraffe can stand, and still get at its twigs.
pub const crown_depth = 100

// What a giraffe can get its mouth to, from where its feet are now.
pub data Reach { feet: Spot, lowest: Int, highest: Int, span: Int }

pub fn Reach.covers(self, trunk: Spot, twig: Twig) -> Bool {
  @lowest <= twig.height <= @highest
    and (trunk.x + twig.offset() - @feet.x).abs() <= @span
    and (trunk.y - @feet.y).abs() <= crown_depth
}

pub type Crown {
  pub readonly twigs: List<Twig>,
  pub readonly height: Int,
  pub readonly radius: Int,
  pub readonly leaves: Int = 0,
}
  claim @leaves == leaves_on(@twigs)
  claim are_aloft(@twigs)
  claim every method { laws.crown_lasts(old self, self) }

spec fn leaves_on(twigs: [Twig]) -> Int { twigs.sum(twig => twig.leaves()) }

spec fn are_aloft(twigs: [Twig]) -> Bool {
  every twig in twigs { twig.height >= lowest_twig }
}

spec fn are_unbitten(twigs: [Twig]) -> Bool {
  laws.leaves_lost(twigs) == 0 and every twig in twigs { twig.nips == 0 }
}

// A bare crown: flat boughs on either side of the trunk, one above another, and an umbrella on top.
pub fn Crown.new(height: Int, radius: Int, edit rng: Rng) -> Crown {
  require height >= lowest_twig + 3 * row_gap
  claim result.leaves == 0 and are_unbitten(result.twigs)

  var twigs = List<Twig>()
  for side in [-1, 1] {
    invariant leaves_on(twigs) == 0

    var level = lowest_twig + rng.between(0, 30)
    while level < height - 135 {
      length = radius * (rng.between(54, 72) + level * 25 / height) / 100
      add_row(edit twigs, level, side * 45, side * length, edit rng)
      add_row(edit twigs, level + row_gap, side * length / 3, side * (length - 35), edit rng)
      level += rng.between(82, 100)
    }
  }

  for row, percent in [100, 90, 68, 36] {
    length = radius * percent / 100
    add_row(edit twigs, height - (3 - row) * row_gap, -length, length, edit rng)
  }

  Crown { twigs, height, radius }
}

fn add_row(edit twigs: List<Twig>, level: Int, from: Int, to: Int, edit rng: Rng) {
  claim leaves_on(twigs) == leaves_on(old twigs)
  claim if are_unbitten(old twigs) { are_unbitten(twigs) }
  claim if level >= lowest_twig and are_aloft(old twigs) { are_aloft(twigs) }

  gaps = max((to - from).abs() / twig_gap, 1)
  for k in 0..=gaps {
    offset = from + (to - from) * k / gaps + rng.between(-10, 10)
    twigs.push(Twig.new(level + rng.between(0, 12), i16(offset)))
  }
}

// Grows a leaf on one twig, and returns how many grew.
pub fn Crown.sprout(edit self, index: Int) -> Size {
  require 0 <= index < @twigs.size
  claim @leaves == old @leaves + result
  claim @twigs.size == old @twigs.size
  claim every k, before in old @twigs {
    @twigs[k].eaten == before.eaten and @twigs[k].offset() == before.offset()
  }

  grown = @twigs[index].sprout()
  @leaves += grown
  grown
}

// Bites one twig if it's within reach, and returns how many leaves came away.
pub fn Crown.bite(edit self, trunk: Spot, index: Int, reach: Reach) -> Size {
  require 0 <= index < @twigs.size
  spec bitten = old @twigs[index]
  claim result
    == (if reach.covers(trunk, bitten) { min(bitten.leaves(), twig.leaves_per_bite) } else { 0 })
  claim @leaves == old @leaves - result
  claim laws.leaves_lost(@twigs) == laws.leaves_lost(old @twigs) + result
  claim @twigs.size == old @twigs.size

  // Nothing is touched that's over the giraffe's head, or otherwise out of its reach.
  claim every k, before in old @twigs {
    @twigs[k] == before or (before.height <= reach.highest and reach.covers(trunk, before))
  }

  if not reach.covers(trunk, @twigs[index]) { return 0 }
  taken = @twigs[index].bite()
  @leaves -= taken
  taken
}
