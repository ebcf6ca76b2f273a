// When to leave a tree. This is the marginal value theorem: stay while the mouthfuls here are as
// good as the recent past, counting the walks between trees, and not a mouthful longer.
import ./laws
import ./plain { Spot }

pub const ticks_per_mouthful = 10
pub const meals_remembered = 5

// No tree can stand here. It's where a giraffe had the meal that it arrives remembering.
const beyond_the_plain = Spot { x: 0, y: -1 }

// What a giraffe got from one tree, and how long it took, including the walk there. Visits in a row
// to one tree make one meal.
pub data Meal { tree: Spot, food: Size, ticks: Size }

// `food` and `ticks` are the visit so far, and `mouthfuls` are what each of its bites was worth.
// `last_standard` is what they were measured against.
pub type Appetite {
  pub readonly meals: List<Meal>,
  pub readonly mouthfuls: List<Size> = [],
  pub readonly last_standard: Int = 0,
  pub readonly food: Size = 0,
  pub readonly ticks: Size = 0,
}
  claim @meals.size <= meals_remembered

  // Wherever on the plain it eats, it has a meal from somewhere else to go by.
  claim every tree: Spot {
    tree == beyond_the_plain or any meal in @meals { meal.tree != tree }
  }

// A giraffe arrives remembering one ordinary meal.
pub fn Appetite.new() -> Appetite {
  Appetite { meals: [Meal { tree: beyond_the_plain, food: 2600, ticks: 170 }] }
}

// The food and the ticks of the remembered meals at other trees than this one.
fn Appetite.elsewhere(self, tree: Spot) -> (Int, Int) {
  var food = 0, ticks = 0
  for meal in @meals {
    if meal.tree == tree { continue }
    food += meal.food
    ticks += meal.ticks
  }

  (food, ticks)
}

// What it has lately averaged elsewhere in the time that a mouthful takes, rounded up.
pub fn Appetite.standard(self, tree: Spot) -> Int {
  (food, ticks) = @elsewhere(tree)
  if ticks == 0 { 0 } else { (food * ticks_per_mouthful).ceil_div(ticks) }
}

pub fn Appetite.is_too_poor(self, tree: Spot, mouthful: Size) -> Bool {
  claim result == laws.is_too_poor(@meals, tree, mouthful)

  // However lean the past has been, no giraffe starves at a bare tree.
  claim if mouthful == 0 { result }

  mouthful == 0 or mouthful < @standard(tree)
}

pub fn Appetite.tick(edit self) {
  claim identical(self, Appetite { ..old self, ticks: @ticks }) and @ticks == old @ticks + 1

  @ticks += 1
}

// Returns true if the mouthful was good enough to stay for another. Otherwise the visit is over,
// and goes into its memory.
pub fn Appetite.swallow(edit self, tree: Spot, mouthful: Size) -> Bool {
  claim result == not laws.is_too_poor(old @meals, tree, mouthful)
  claim @mouthfuls == old @mouthfuls + [mouthful]
  claim if result {
    @meals == old @meals and @food == old @food + mouthful and @ticks == old @ticks
  }

  claim if not result {
    @food == 0
      and @ticks == 0
      and laws.remembers_visit(old @meals, @meals, tree, old @food + mouthful, old @ticks)
  }

  // Coming straight back to a tree costs it nothing that it remembers of the others.
  claim if (old @meals).last()?.tree == tree {
    @meals.filter(meal => meal.tree != tree) == (old @meals).filter(meal => meal.tree != tree)
  }

  is_poor = @is_too_poor(tree, mouthful)
  @mouthfuls.push(mouthful)
  @food += mouthful
  if not is_poor { return true }

  if @meals.last()?.tree == tree {
    edit latest = @meals[@meals.size - 1]
    latest.food += @food
    latest.ticks += @ticks
  } else {
    if @meals.size == meals_remembered { _ = @meals.remove(0) }
    @meals.push(Meal { tree, food: @food, ticks: @ticks })
  }

  (@food, @ticks) = (0, 0)
  false
}

pub fn Appetite.begin_visit(edit self, tree: Spot) {
  @mouthfuls.clear()
  @last_standard = @standard(tree)
}
