// All of the trees, the air between them, and an account of every leaf.
import random { Rng }
import ./air { Air }
import ./crown { Reach }
import ./diary { Tally }
import ./kin { Kin }
import ./laws
import ./plain { Spot }
import ./tree { Tree, withering_ticks }
import ./wind { Wind }

pub const most_trees = 26
pub const least_gap = 620
pub const ticks_between_puffs = 3

// `gone` is what each giraffe ate from the trees that have gone.
pub type Woodland {
  pub readonly trees: List<Tree> = [],
  pub readonly air: Air = Air(),
  pub readonly sprouted: Int = 0,
  pub readonly eaten: Int = 0,
  pub readonly fallen: Int = 0,
  pub readonly gone: Tally = Tally(),
  planted: Int = 0,
}
  // Each leaf that ever sprouted is on a tree, was eaten, or fell with its tree.
  claim @sprouted == @trees.sum(tree => tree.crown.leaves) + @eaten + @fallen

  claim @trees.size <= most_trees

  // The trees stand apart, so a place names just one of them.
  claim every k, tree in @trees {
    every j, other in @trees { j == k or laws.are_apart(tree.place, other.place) }
  }

  // Trees are numbered as they come up, so no two share a number.
  claim every k, tree in @trees {
    tree.number < @planted and every other in @trees[..k] { other.number < tree.number }
  }

  claim every method except [plant, clear_dead_wood] {
    @trees.size == old @trees.size
      and every k, was in old @trees { laws.tree_lasts(was, @trees[k]) }
  }

pub fn Woodland.new() -> Woodland {
  claim result.eaten == 0

  Woodland {}
}

pub fn Woodland.find(self, place: Spot) -> Int? {
  claim every k, tree in @trees { (tree.place == place) == (result == k) }

  @trees.find_where(tree => tree.place == place)
}

pub fn Woodland.tree_at(self, place: Spot) -> read Tree? {
  @trees.first_where(tree => tree.place == place)
}

// Unlike a place, a number never comes to mean a later tree.
pub fn Woodland.tree_numbered(self, number: Int) -> read Tree? {
  @trees.first_where(tree => tree.number == number)
}

pub type Obstacle = plain_is_full | beyond_the_plain | too_near_a_tree

// What stops a tree from being planted at a place, if anything does.
pub fn Woodland.obstacle_at(self, place: Spot) -> Obstacle? {
  if @trees.size >= most_trees { return :plain_is_full }
  if not place.is_on_plain() { return :beyond_the_plain }
  if @trees.any(tree => tree.place.is_within(least_gap, place)) { return :too_near_a_tree }
  none
}

// How far a place is from the nearest tree. North and south count for less, since trees that are in
// line that way hide each other from the viewer.
pub fn Woodland.elbow_room(self, place: Spot) -> Int {
  @trees.map(tree => (tree.place.x - place.x).abs() + (tree.place.y - place.y).abs() / 2).min()
    else 0
}

// Returns false if there's no room.
pub fn Woodland.plant(edit self, place: Spot, edit rng: Rng) -> Bool {
  claim @eaten == old @eaten and identical(@air, old @air)
  claim laws.only_adds_seedlings(old @trees, @trees)

  if @obstacle_at(place) is not none { return false }
  @trees.push(Tree.new(@planted, place, edit rng))
  @planted += 1
  true
}

// Returns how many leaves came away.
pub fn Woodland.bite(edit self, index: Int, twig: Int, kin: Kin, reach: Reach) -> Size {
  require 0 <= index < @trees.size and 0 <= twig < @trees[index].crown.twigs.size
  spec bitten = old @trees[index]
  claim @eaten == old @eaten + result
  claim if result > 0 { reach.covers(bitten.place, bitten.crown.twigs[twig]) }
  claim every other: Kin {
    laws.leaves_entered(@trees, other)
      == laws.leaves_entered(old @trees, other) + (if other == kin { result } else { 0 })
  }

  claim laws.is_only_browsed(bitten, @trees[index])

  // No other tree hears of it, until the scent arrives.
  claim every k, before in old @trees { k == index or identical(@trees[k], before) }
  claim @trees[index].wariness == bitten.wariness and identical(@air, old @air)

  taken = @trees[index].bite(twig, kin, reach)
  @eaten += taken
  taken
}

pub fn Woodland.tickle(edit self, index: Int) {
  require 0 <= index < @trees.size
  claim @eaten == old @eaten and identical(@air, old @air)
  claim every k, before in old @trees { k == index or identical(@trees[k], before) }
  claim @trees[index].wariness == old @trees[index].wariness

  @trees[index].tickle()
}

pub fn Woodland.tick(edit self, blowing: Wind, tick: Int) {
  claim @eaten == old @eaten
  claim laws.air_moves(old @air.puffs, @air.puffs, blowing, old @trees, tick)
  claim @trees.size == old @trees.size
  claim every k, was in old @trees { laws.heeds_the_air(was, @trees[k], @air.puffs) }
  claim every k, was in old @trees { laws.tells_only_of_scent(was, @trees[k], @air.puffs) }

  // No tree alarms another, or loses a leaf.
  claim every k, was in old @trees {
    spec now = @trees[k]
    now.alarm == max(was.alarm - 1, 0)
      and now.age == was.age + 1
      and laws.only_grows(was.crown, now.crown)
      and identical(now.diary.leaves, was.diary.leaves)
      and now.diary.cuts == was.diary.cuts
  }

  @air.drift(blowing, tick)
  if tick % ticks_between_puffs == 0 { give_off_scent(@trees, edit @air) }
  for edit tree in @trees {
    tree.breathe(@air)
    @sprouted += tree.grow()

    // Any scent leaves a tree wary, so the others needn't search the air again.
    if tree.wariness > 0 { tree.note_warnings(@air) }
  }
}

fn give_off_scent(trees: [Tree], edit air: Air) {
  spec earlier = (old air).puffs
  claim air.puffs.size >= earlier.size and air.puffs[..earlier.size] == earlier
  claim laws.are_given_off(air.puffs[earlier.size..], trees)

  // The trees have yet to grow older by this tick.
  for tree in trees {
    if tree.alarm > 0 {
      air.release(tree.place, tree.number, tree.diary.biter(tree.age + 1))
    }
  }
}

// Takes away a tree that has died of old age, if there is one.
pub fn Woodland.clear_dead_wood(edit self) {
  claim @eaten == old @eaten and identical(@air, old @air)
  claim every now in @trees {
    any was in old @trees { identical(now, was) }
  }

  claim every was in old @trees {
    was.age >= was.lifespan + withering_ticks or any now in @trees { identical(now, was) }
  }

  index = @trees.find_where(tree => tree.is_gone()) else return
  dead = @trees.remove(index)
  @fallen += dead.crown.leaves
  @gone.add_all(dead.diary.leaves)
}
