// A twig, and the leaves that are eaten from it.
import ./laws

pub const full_twig = 6
pub const most_nips = 4
pub const leaves_per_bite = 3

pub type Nips = Int where 0 <= it <= most_nips

// A twig numbers its leaves as they sprout, and they're eaten in the same order. So the ones that
// it has now are those from `eaten` up to `sprouted`, and a number that's been eaten never returns.
// `wild_offset` is how far east of the trunk it would end if it had never been bitten.
pub type Twig {
  pub readonly height: Int,
  pub readonly wild_offset: i16,
  pub readonly sprouted: Size = 0,
  pub readonly eaten: Size = 0,
  pub readonly nips: Nips = 0,
}
  claim @eaten <= @sprouted <= @eaten + full_twig
  claim every method { laws.twig_lasts(old self, self) }

pub fn Twig.new(height: Int, wild_offset: i16) -> Twig {
  claim result.leaves() == 0

  Twig { height, wild_offset }
}

pub fn Twig.leaves(self) -> Int { @sprouted - @eaten }

// Each bite nips the twig back toward the trunk, which is what carves a crown.
pub fn Twig.offset(self) -> Int { @offset_after(@nips) }

pub fn Twig.offset_after(self, nips: Int) -> Int { Int(@wild_offset) * (5 - nips) / 5 }

// A shorter twig has room for fewer leaves.
pub fn Twig.room(self) -> Int { full_twig - @nips * 3 / most_nips }

// Grows one leaf if there's room for it, and returns how many grew.
pub fn Twig.sprout(edit self) -> Size {
  claim result == (if old @leaves() < old @room() { 1 } else { 0 })
  claim @sprouted == old @sprouted + result and @eaten == old @eaten

  // New leaves don't undo the browsing.
  claim @offset() == old @offset() and @height == old @height and @nips == old @nips

  if @leaves() >= @room() { return 0 }
  @sprouted += 1
  1
}

// Takes a mouthful, and returns how many leaves were in it.
pub fn Twig.bite(edit self) -> Size {
  claim result == min(old @leaves(), leaves_per_bite)
  claim @eaten == old @eaten + result and @sprouted == old @sprouted
  claim @nips == (if result > 0 { min(old @nips + 1, most_nips) } else { old @nips })
  claim @offset().abs() <= (old @offset()).abs() and @height == old @height

  taken = min(@leaves(), leaves_per_bite)
  if taken > 0 and @nips < most_nips { @nips += 1 }
  @eaten += taken
  taken
}
