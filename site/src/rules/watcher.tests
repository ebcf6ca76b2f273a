// The rules of browsing and warnings, as someone would check them by watching one tick. It reads
// the savanna's fields and does its own sums, so it shares no mistake with the code or the claims.
import ./air { Puff }
import ./appetite { Meal }
import ./giraffe { Giraffe }
import ./kin { Berth }
import ./plain { Spot }
import ./savanna { Savanna }
import ./tree { Tree }
import ./twig { Twig }

// A twig that lost leaves, as it was before.
data Bite { tree: Spot, bitterness: Int, twig: Twig, leaves: Int }

pub fn expect_lawful_tick(before: Savanna, after: Savanna) {
  watch_air(before, after)

  var bites = List<Bite>()
  for was in before.woodland.trees {
    index = after.woodland.trees.find_where(tree => tree.place == was.place) else {
      expect was.age > was.lifespan >= 15 * 600
      continue
    }

    watch_warnings(was, after.woodland.trees[index], after.woodland.air.puffs)
    watch_twigs(was, after.woodland.trees[index], edit bites)
  }

  for k, now in after.herd {
    watch_giraffe(before.herd[k], now, after.woodland.trees, edit bites)
  }

  expect bites.is_empty()
}

fn watch_air(before: Savanna, after: Savanna) {
  (blowing, puffs) = (after.weather.wind(), after.woodland.air.puffs)
  lasting = before.woodland.air.puffs.filter(puff => puff.age < 110)
  for k, was in lasting {
    (east, north) = (puffs[k].place.x - was.place.x, puffs[k].place.y - was.place.y)
    expect (east - blowing.east).abs() <= 6 and (north - blowing.north).abs() <= 6
    expect puffs[k].source == was.source and puffs[k].age == was.age + 1
  }

  alarmed = before.woodland.trees.filter(tree => tree.alarm > 0 and after.ticks % 3 == 0)
  expect puffs[lasting.size..].map(puff => (puff.source, puff.place))
    == alarmed.map(tree => (tree.place, tree.place))
}

fn watch_warnings(was: Tree, now: Tree, puffs: [Puff]) {
  is_covered = puffs.any(puff => {
    square = (puff.place.x - now.place.x).pow(2) + (puff.place.y - now.place.y).pow(2)
    puff.source != now.place and puff.age < 110 and square <= (170 + puff.age * 5 / 2).pow(2)
  })

  expect (now.wariness > was.wariness) == (is_covered and was.wariness < 1000)
  expect now.bitterness <= was.bitterness or was.alarm > 0 or now.wariness > 0
}

fn watch_twigs(was: Tree, now: Tree, edit bites: List<Bite>) {
  earlier_bites = bites.size
  expect now.crown.twigs.size == was.crown.twigs.size
  for k, twig in was.crown.twigs {
    later = now.crown.twigs[k]
    if later == twig { continue }
    leaves = later.eaten - twig.eaten
    expect leaves >= 0 and later.sprouted >= twig.sprouted and later.eaten <= later.sprouted
    expect later.height == twig.height and later.wild_offset == twig.wild_offset
    expect later.nips == (if leaves > 0 { min(twig.nips + 1, 4) } else { twig.nips })
    if leaves > 0 {
      bites.push(Bite { tree: now.place, bitterness: now.bitterness, twig, leaves })
    }
  }

  expect now.age < now.lifespan or bites.size == earlier_bites
  expect now.alarm == max(was.alarm - 1, if bites.size > earlier_bites { 20 } else { 0 })
}

// It crosses off the bite that this giraffe took, if there is one.
fn watch_giraffe(was: Giraffe, now: Giraffe, trees: [Tree], edit bites: List<Bite>) {
  expect now.place.distance_to(was.place) <= 20
  leaves = now.swallowed - was.swallowed
  :browsing(berth, _, _) = was.activity else {
    expect leaves == 0 and now.appetite.meals == was.appetite.meals
    return
  }

  if now.appetite.mouthfuls == was.appetite.mouthfuls {
    expect leaves == 0 and now.berth() == berth
    return
  }

  var worth = 0
  if leaves == 0 {
    expect not trees.any(tree => has_food(tree, berth, now))
  } else {
    index = bites.find_where(bite => bite.leaves == leaves and is_in_reach(bite, berth, now))
      else panic("no twig within its reach lost those leaves")
    worth = leaves * ((1000 - bites.remove(index).bitterness) / 10)
  }

  expect now.appetite.mouthfuls.last() == worth
  watch_leaving(was, now, berth, worth)
}

fn watch_leaving(was: Giraffe, now: Giraffe, berth: Berth, worth: Int) {
  meals = was.appetite.meals
  others = meals.filter(meal => meal.tree != berth.tree)
  if worth > 0 and worth * others.sum(meal => meal.ticks) >= others.sum(meal => meal.food) * 10 {
    expect now.berth() == berth and now.appetite.meals == meals
    return
  }

  // Visits in a row to one tree are one meal.
  run_start = (meals.find_last_where(meal => meal.tree != berth.tree) else -1) + 1
  (earlier, in_a_row) = (meals[..run_start], meals[run_start..])
  latest = Meal {
    tree: berth.tree,
    food: in_a_row.sum(meal => meal.food) + now.appetite.mouthfuls.sum(),
    ticks: in_a_row.sum(meal => meal.ticks) + was.appetite.ticks + 1,
  }

  expect now.berth() is none
    and now.appetite.meals == earlier[max(earlier.size - 4, 0)..] + [latest]
}

// Whether a twig is at the giraffe's height, and on its side of the tree.
fn is_for(twig: Twig, berth: Berth, giraffe: Giraffe) -> Bool {
  is_on_its_side = if berth.side == :west { twig.wild_offset <= 0 } else { twig.wild_offset >= 0 }
  is_on_its_side and giraffe.kin.height * 72 / 100 <= twig.height <= giraffe.kin.height
}

fn is_in_reach(bite: Bite, berth: Berth, giraffe: Giraffe) -> Bool {
  tip = bite.tree.x + Int(bite.twig.wild_offset) * (5 - bite.twig.nips) / 5
  bite.tree == berth.tree
    and is_for(bite.twig, berth, giraffe)
    and (tip - giraffe.place.x).abs() <= giraffe.kin.height * 60 / 100
    and (bite.tree.y - giraffe.place.y).abs() <= 100
}

fn has_food(tree: Tree, berth: Berth, giraffe: Giraffe) -> Bool {
  tree.place == berth.tree
    and 50 <= tree.age < tree.lifespan
    and tree.crown.twigs.any(twig => twig.sprouted > twig.eaten and is_for(twig, berth, giraffe))
}
