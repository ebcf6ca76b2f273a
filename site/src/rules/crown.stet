// A tree's crown of twigs, and the part of it that a giraffe can reach.
import random { Rng }
import ./plain { Spot }
import ./twig { Twig }

pub const lowest_twig = 205
const row_gap = 36
const twig_gap = 46

// How far north or south of a trunk a giraffe can stand, and still get at its twigs.
pub const crown_depth = 100

// What a giraffe can get its mouth to, from where its feet are now.
pub data Reach { feet: Spot, lowest: Int, highest: Int, span: Int }

pub fn Reach.covers(self, trunk: Spot, twig: Twig) -> Bool {
  @lowest <= twig.height <= @highest
    and (trunk.x + twig.offset() - @feet.x).abs() <= @span
    and (trunk.y - @feet.y).abs() <= crown_depth
}

pub type Crown {
  pub readonly twigs: List<Twig>,
  pub readonly height: Int,
  pub readonly radius: Int,
  pub readonly leaves: Int = 0,
}
  claim @leaves == @twigs.sum(twig => twig.leaves())

// A bare crown, with its twigs in rough rows from the bottom up.
pub fn Crown.new(height: Int, radius: Int, edit rng: Rng) -> Crown {
  claim result.leaves == 0

  var twigs = List<Twig>()
  for level in lowest_twig..=height by row_gap {
    width = width_at(level, height, radius)
    count = width * 2 / twig_gap + 1
    for k in 0..count {
      offset = (2 * k + 1 - count) * twig_gap / 2
      twigs.push(Twig.new(level + rng.between(0, 22), i16(offset + rng.between(-14, 14))))
    }
  }

  Crown { twigs, height, radius }
}

// An unbrowsed crown is a full bowl under a low dome.
fn width_at(level: Int, height: Int, radius: Int) -> Int {
  widest = height - 130
  extent = if level > widest { 145 } else { widest - lowest_twig + 45 }
  share = F64(level - widest) / F64(max(extent, 1))
  (F64(radius) * max(1.0 - share * share, 0.0).sqrt()).to_int_clamped(0, 1000)
}

// Grows a leaf on one twig, and returns how many grew.
pub fn Crown.sprout(edit self, index: Int) -> Size {
  require 0 <= index < @twigs.size
  claim @leaves == old @leaves + result
  claim @twigs.size == old @twigs.size
  claim every k, before in old @twigs {
    @twigs[k].eaten == before.eaten and @twigs[k].offset() == before.offset()
  }

  grown = @twigs[index].sprout()
  @leaves += grown
  grown
}

// Bites one twig if it's within reach, and returns how many leaves came away.
pub fn Crown.bite(edit self, trunk: Spot, index: Int, reach: Reach) -> Size {
  require 0 <= index < @twigs.size
  spec bitten = old @twigs[index]
  claim result
    == (if reach.covers(trunk, bitten) { min(bitten.leaves(), twig.leaves_per_bite) } else { 0 })
  claim @leaves == old @leaves - result
  claim @twigs.size == old @twigs.size

  // Nothing is touched that's over the giraffe's head, or otherwise out of its reach.
  claim every k, before in old @twigs {
    @twigs[k] == before or (before.height <= reach.highest and reach.covers(trunk, before))
  }

  if not reach.covers(trunk, @twigs[index]) { return 0 }
  taken = @twigs[index].bite()
  @leaves -= taken
  taken
}
