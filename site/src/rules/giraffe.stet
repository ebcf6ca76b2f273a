// A giraffe, which walks to a tree, and browses it until a mouthful is too poor.
import ./appetite { Appetite, ticks_per_mouthful }
import ./crown
import ./kin { Berth, Kin }
import ./laws
import ./plain { Spot }
import ./tree { Tree }
import ./woodland { Woodland }
import ./twig { Twig }

// How far from the best stance a giraffe may be before it moves its feet.
const lazy_lean = 25
const ticks_to_decide = 14

// While it's browsing, `twig` is the one that it's after, and `ticks` count from the last bite.
pub type Activity =
  | deciding(left: Berth?, ticks: Int)
  | walking(berth: Berth)
  | browsing(berth: Berth, twig: Int?, ticks: Int)

// `was` is where it was a tick ago, and `swallowed` counts all the leaves that it has eaten.
// `call` is the berth that the viewer has called it to, until it gets there.
pub type Giraffe {
  pub readonly kin: Kin,
  pub readonly place: Spot,
  pub readonly was: Spot,
  pub readonly activity: Activity = :deciding(none, 0),
  pub readonly appetite: Appetite = Appetite(),
  pub readonly swallowed: Int = 0,
  pub readonly call: Berth? = none,
}

pub fn Giraffe.new(kin: Kin, place: Spot) -> Giraffe {
  claim result.swallowed == 0

  Giraffe { kin, place, was: place }
}

// The berth that it's at, or on its way to.
pub fn Giraffe.berth(self) -> Berth? {
  match @activity {
    :deciding(_, _) => none
    :walking(berth) | :browsing(berth, _, _) => berth
  }
}

// A berth is kept for a called giraffe, even while it's still eating at another.
pub fn Giraffe.holds(self, berth: Berth) -> Bool { @berth() == berth or @call == berth }

// It's still at a tree while it decides where to go from there.
pub fn Giraffe.is_at(self, tree: Spot) -> Bool {
  @activity is :browsing(berth, _, _) | :deciding(some(berth), _) and berth.tree == tree
}

pub fn Giraffe.is_heading_for(self, tree: Spot) -> Bool {
  @call?.tree == tree or (@activity is :walking(berth) and berth.tree == tree)
}

// A walker turns at once. Any other giraffe comes when it's ready to go.
pub fn Giraffe.heed_call(edit self, berth: Berth) {
  @call = berth
  if @activity is :walking(_) { @activity = :walking(berth) }
}

pub fn Giraffe.forget_call(edit self) { @call = none }

pub fn Giraffe.is_ready_to_go(self) -> Bool {
  @activity is :deciding(_, ticks) and ticks >= ticks_to_decide
}

// It does nothing unless the giraffe has finished with its last tree.
pub fn Giraffe.set_out(edit self, berth: Berth) {
  claim @swallowed == old @swallowed
  claim if old @activity is :browsing(_, _, _) { identical(self, old self) }

  if @is_ready_to_go() { @activity = :walking(berth) }
}

pub fn Giraffe.tick(edit self, edit woodland: Woodland) {
  spec trees = (old woodland).trees
  claim @swallowed - old @swallowed == woodland.eaten - old woodland.eaten

  claim laws.leaves_when_poor(old self, self)
  claim laws.tastes_truly(old self, self, woodland.trees)
  claim laws.keeps_going(old self, self)
  claim laws.carries_its_call(old self, self)
  claim if old @activity is :deciding(_, _) { @activity is :deciding(_, _) }
  claim every tree in trees { laws.closes_on_its_twig(old self, self, tree) }

  // Browsing changes nothing that's out of its reach, and tells no other tree anything.
  claim @kin == old @kin and woodland.trees.size == trees.size
  claim identical(woodland.air, old woodland.air)
  claim woodland.sprouted == old woodland.sprouted and woodland.fallen == old woodland.fallen
  claim every k, was in trees { laws.is_only_browsed(was, woodland.trees[k]) }
  claim every k, was in trees {
    every j, twig in was.crown.twigs {
      spec now = woodland.trees[k].crown.twigs[j]
      now == twig
        or (laws.could_have_bitten(old self, self, was.place, twig)
          and now.sprouted == twig.sprouted
          and now.eaten - twig.eaten == @swallowed - old @swallowed)
    }
  }

  claim every k, was in trees {
    laws.credits(was, woodland.trees[k], @kin, laws.swallowed_at(was.place, old self, self))
  }

  claim identical(woodland.gone, old woodland.gone)
  claim every kin: Kin {
    laws.leaves_entered(woodland.trees, kin) - laws.leaves_entered(trees, kin)
      == (if kin == @kin { @swallowed - old @swallowed } else { 0 })
  }

  @was = @place
  @appetite.tick()
  match @activity {
    :deciding(left, ticks) => @activity = :deciding(left, ticks + 1)
    :walking(berth) => @walk(berth)
    :browsing(berth, twig, ticks) => @browse(edit woodland, berth, twig, ticks)
  }
}

fn Giraffe.walk(edit self, berth: Berth) {
  doorstep = @kin.doorstep(berth)
  @place = @place.toward(doorstep, @kin.stride())
  if @place == doorstep {
    @appetite.begin_visit(berth.tree)
    @activity = :browsing(berth, none, 0)
    @call = none
  }
}

fn Giraffe.browse(edit self, edit woodland: Woodland, berth: Berth, wanted: Int?, ticks: Int) {
  claim @swallowed - old @swallowed == woodland.eaten - old woodland.eaten

  // A tree that has died, or has nothing left within reach, gives an empty mouthful.
  index = woodland.find(berth.tree) else return @taste(berth, 0)
  twig = @pick_twig(woodland.trees[index], berth, wanted) else return @taste(berth, 0)

  target = woodland.trees[index].crown.twigs[twig]
  stance = @kin.stance(berth, target.offset(), target.height)
  is_in_place = @place.is_within(lazy_lean, stance)
  if not is_in_place { @place = @place.toward(stance, @kin.stride() * 2 / 3) }
  if is_in_place and ticks + 1 >= ticks_per_mouthful {
    // This is why the mouthful is never empty here.
    proof stance_reaches(@kin, @place, berth, target)
    @bite(edit woodland, berth, index, twig)
  } else {
    @activity = :browsing(berth, twig, ticks + 1)
  }
}

// A giraffe that stands near enough to its stance never bites at the air. Nia's neck has just a
// centimeter to spare.
proof fn stance_reaches(kin: Kin, feet: Spot, berth: Berth, target: Twig) {
  require laws.is_food(target, kin, berth.side) and target.height >= crown.lowest_twig
  require feet.is_within(lazy_lean, kin.stance(berth, target.offset(), target.height))
  claim laws.reaches(kin, feet, berth.tree, target)
}

// It keeps to the twig that it wanted while there's something to eat there. Otherwise it picks the
// fullest mouthful. Of those, it works in from the tips, and would sooner stretch than stoop.
fn Giraffe.pick_twig(self, tree: Tree, berth: Berth, wanted: Int?) -> Int? {
  claim (result is not none) == laws.has_food(tree, @kin, berth.side)
  claim if result is some(picked) {
    0 <= picked < tree.crown.twigs.size and laws.is_food(tree.crown.twigs[picked], @kin, berth.side)
  }

  claim if result is not none and wanted is some(kept) {
    result == kept or not laws.is_food(tree.crown.twigs[kept], @kin, berth.side)
  }

  if not tree.is_grown() { return none }
  if wanted is some(kept) and @kin.can_browse(tree.crown.twigs[kept], berth.side) { return kept }
  var best: Int? = none, least_cost = Int.max_value()
  for index, candidate in tree.crown.twigs {
    invariant if best is none {
      least_cost == Int.max_value()
        and every passed in tree.crown.twigs[..index] { not laws.is_food(passed, @kin, berth.side) }
    }

    if not @kin.can_browse(candidate, berth.side) { continue }
    missing = max(twig.leaves_per_bite - candidate.leaves(), 0)
    cost = missing * 1000 - candidate.offset().abs() + (@kin.height - candidate.height) * 3 / 2
    if cost < least_cost { (best, least_cost) = (index, cost) }
  }

  best
}

fn Giraffe.bite(edit self, edit woodland: Woodland, berth: Berth, index: Int, twig: Int) {
  require 0 <= index < woodland.trees.size and 0 <= twig < woodland.trees[index].crown.twigs.size
  spec bitten = old woodland.trees[index]
  spec target = bitten.crown.twigs[twig]
  spec is_in_reach = laws.reaches(old @kin, old @place, bitten.place, target)
  claim @swallowed - old @swallowed == woodland.eaten - old woodland.eaten
  claim @swallowed - old @swallowed
    == (if is_in_reach and laws.is_alive(bitten) { min(target.leaves(), 3) } else { 0 })

  claim @appetite.mouthfuls
    == old @appetite.mouthfuls + [(@swallowed - old @swallowed) * ((1000 - bitten.bitterness) / 10)]

  // No giraffe eats over its own head, or farther away than its neck is long.
  claim if @swallowed > old @swallowed { target.height <= @kin.height }
  claim if @swallowed > old @swallowed {
    (bitten.place.x + target.offset() - @place.x).abs() < @kin.height
      and (bitten.place.y - @place.y).abs() <= 100
  }

  // Only that twig changes, and the bite is entered at its tree alone.
  claim woodland.trees.size == old woodland.trees.size
  claim every k, was in old woodland.trees { k == index or identical(woodland.trees[k], was) }
  claim every j, was in bitten.crown.twigs {
    spec now = woodland.trees[index].crown.twigs[j]
    now == was
      or (j == twig
        and @swallowed > old @swallowed
        and now.sprouted == was.sprouted
        and now.eaten - was.eaten == @swallowed - old @swallowed)
  }

  claim laws.credits(bitten, woodland.trees[index], @kin, @swallowed - old @swallowed)

  leaves = woodland.bite(index, twig, @kin, @kin.reach(@place))
  @swallowed += leaves
  @taste(berth, leaves * woodland.trees[index].sweetness())
}

// This is the only way that a visit ends.
fn Giraffe.taste(edit self, berth: Berth, mouthful: Size) {
  claim (@activity is :browsing(_, _, _))
    == not laws.is_too_poor(old @appetite.meals, berth.tree, mouthful)
  claim @swallowed == old @swallowed and @kin == old @kin and @place == old @place

  is_staying = @appetite.swallow(berth.tree, mouthful)
  @activity = if is_staying { :browsing(berth, none, 0) } else { :deciding(berth, 0) }
}
