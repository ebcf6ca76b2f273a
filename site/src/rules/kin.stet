// The members of the herd, and what each one's neck can do.
import ./crown { Reach }
import ./plain { Spot }
import ./twig { Twig }

pub table Pronouns | subject: Str | capitalized: Str | possessive: Str {
  she              | "she"        | "She"            | "her"
  he               | "he"         | "He"             | "his"
}

// `devotion` is the percentage of its best prospect that a giraffe will give up for company.
pub table Kin | title: Str | height: Int | devotion: Int | pronouns: Pronouns {
  mosi        | "Mosi"     | 580         | 15            | :he
  zuri        | "Zuri"     | 510         | 85            | :she
  amani       | "Amani"    | 460         | 55            | :she
  jabu        | "Jabu"     | 410         | 35            | :he
  nia         | "Nia"      | 350         | 70            | :she
  pip         | "Pip"      | 290         | 90            | :he
}

// Centimeters in a tick. The young ones trot to keep up.
pub fn Kin.stride(self) -> Int { 14 + @height / 100 }

// A giraffe browses with its head high, so each one works a band of the crown of its own.
pub fn Kin.reach(self, feet: Spot) -> Reach {
  claim result.feet == feet and result.highest == @height and result.span < @height

  Reach { feet, lowest: @height * 72 / 100, highest: @height, span: @height * 60 / 100 }
}

pub type Side = west | east

pub fn Side.sign(self) -> Int {
  if self == :west { -1 } else { 1 }
}

// One side of one tree, which has room for one giraffe.
pub data Berth { tree: Spot, side: Side }

// Whether a twig is one that this giraffe could eat from that side of the tree.
pub fn Kin.can_browse(self, twig: Twig, side: Side) -> Bool {
  reach = @reach(Spot { x: 0, y: 0 })
  twig.leaves() > 0
    and reach.lowest <= twig.height <= reach.highest
    and Int(twig.wild_offset) * side.sign() >= 0
}

// Where to stand for a twig. The lower it is, the farther back, since the neck has to lean.
pub fn Kin.stance(self, berth: Berth, offset: Int, twig_height: Int) -> Spot {
  lean = @height * 29 / 100 + (@height - twig_height) * 85 / 100
  Spot { x: berth.tree.x + offset + berth.side.sign() * lean, y: berth.tree.y - 30 - @height / 20 }
}

// Where a walk to a tree ends, just clear of its crown.
pub fn Kin.doorstep(self, berth: Berth) -> Spot {
  @stance(berth, berth.side.sign() * 260, @height * 9 / 10)
}
