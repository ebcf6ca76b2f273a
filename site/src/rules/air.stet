// The air, which carries the trees' warnings as puffs of scent.
import ./kin { Kin }
import ./laws
import ./plain { Spot }
import ./wind { Wind }

pub const lifetime = 110
pub const longest_drift = wind.fastest + wind.strongest_eddy

// `was` is where it was a tick ago. `number` tells it from the other puffs, and `sender` is the
// number of its tree. `biter` is who had just bitten that tree, and is none for a false alarm.
pub type Puff {
  pub readonly number: Int,
  pub readonly sender: Int,
  pub readonly biter: Kin?,
  pub readonly source: Spot,
  pub readonly place: Spot,
  pub readonly was: Spot,
  pub readonly age: Size = 0,
}
  // No warning is farther from its tree than the air has had time to carry it.
  claim (@place.x - @source.x).abs() <= @age * longest_drift
  claim (@place.y - @source.y).abs() <= @age * longest_drift

// A puff spreads and thins as it goes.
pub fn Puff.radius(self) -> Int {
  claim if @age <= lifetime { 0 < result < 450 }

  170 + @age * 5 / 2
}

pub fn Puff.strength(self) -> Size { max(lifetime - @age, 0) }

// A tree takes no notice of its own scent.
pub fn Puff.warns(self, tree: Spot) -> Bool {
  claim result
    == (tree != @source
      and (tree.x - @place.x) * (tree.x - @place.x) + (tree.y - @place.y) * (tree.y - @place.y)
        <= @radius() * @radius())

  tree != @source and @place.is_within(@radius(), tree)
}

fn Puff.drifted(self, blowing: Wind, tick: Int) -> Puff {
  claim laws.is_carried(self, result, blowing)

  (east, north) = wind.eddy_at(@place, tick)
  place = Spot { x: @place.x + blowing.east + east, y: @place.y + blowing.north + north }
  Puff { ..self, place, was: @place, age: @age + 1 }
}

pub type Air { pub readonly puffs: List<Puff> = [], released: Int = 0 }

pub fn Air.new() -> Air { Air {} }

pub fn Air.release(edit self, tree: Spot, sender: Int, biter: Kin?) {
  claim @puffs.size == old @puffs.size + 1 and @puffs[..@puffs.size - 1] == old @puffs
  claim @puffs[@puffs.size - 1].place == tree and @puffs[@puffs.size - 1].source == tree

  @puffs.push(Puff { number: @released, sender, biter, source: tree, place: tree, was: tree })
  @released += 1
}

pub fn Air.drift(edit self, blowing: Wind, tick: Int) {
  claim laws.are_carried(old @puffs, @puffs, blowing)

  @puffs = @puffs.filter(puff => puff.age < lifetime).map(puff => puff.drifted(blowing, tick))
}

// How strongly a tree smells the warnings of others.
pub fn Air.scent_at(self, tree: Spot) -> Size {
  claim (result > 0) == any puff in @puffs { puff.warns(tree) and puff.age < lifetime }

  var scent: Size = 0
  for puff in @puffs {
    if puff.warns(tree) { scent += puff.strength() }
  }

  scent
}
