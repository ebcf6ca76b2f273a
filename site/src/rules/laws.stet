// The savanna's rules, for browsing, warnings, calls and diaries, in the terms that the other
// files' claims use. Most compare what `was` with what is `now`. Nothing here runs. It repeats the
// code on purpose, so don't share it with the code: one slip would then change both.
import ./air { Puff, lifetime }
import ./appetite { Appetite, Meal, meals_remembered, ticks_per_mouthful }
import ./calls { Answer }
import ./crown { Crown }
import ./diary { Cut, Diary, Warning }
import ./giraffe { Giraffe }
import ./kin { Berth, Kin, Side }
import ./plain { Spot }
import ./tree { Tree, growing_ticks, most_bitter, most_wary, withering_ticks }
import ./twig { Twig }
import ./wind { Wind, strongest_eddy }
import ./woodland { ticks_between_puffs }

spec fn squared_distance(from: Spot, to: Spot) -> Int {
  (to.x - from.x) * (to.x - from.x) + (to.y - from.y) * (to.y - from.y)
}

pub spec fn are_apart(tree: Spot, other: Spot) -> Bool { squared_distance(tree, other) > 600 * 600 }

// Whether `now` is `was` a tick later, and not a seedling that has come up just where it fell.
pub spec fn is_same_tree(was: Tree, now: Tree) -> Bool { now.place == was.place and now.age > 0 }

// A seedling is alive, and a tree that's withering isn't.
pub spec fn is_alive(tree: Tree) -> Bool { tree.age < tree.lifespan }

// A new tree has no leaves, and knows nothing.
pub spec fn is_seedling(tree: Tree) -> Bool {
  tree.age == 0
    and tree.crown.leaves == 0
    and tree.alarm == 0
    and tree.wariness == 0
    and tree.bitterness == 0
    and is_blank(tree.diary)
}

pub spec fn only_adds_seedlings(before: [Tree], after: [Tree]) -> Bool {
  after.size >= before.size
    and every k, was in before { identical(after[k], was) }
    and every k in before.size..after.size { is_seedling(after[k]) }
}

// It has neither moved nor eaten.
spec fn has_the_same_body(was: Giraffe, now: Giraffe) -> Bool {
  now.kin == was.kin
    and now.place == was.place
    and now.swallowed == was.swallowed
    and identical(now.appetite, was.appetite)
}

// A giraffe that has only just left a tree doesn't set out in the same tick.
pub spec fn only_changes_course(was: Giraffe, now: Giraffe) -> Bool {
  has_the_same_body(was, now)
    and (now.activity == was.activity
      or (was.activity is :deciding(_, ticks) and ticks > 0 and now.activity is :walking(_)))
}

pub spec fn only_sets_out(was: Giraffe, now: Giraffe) -> Bool {
  only_changes_course(was, now) and now.call == was.call
}

// Shapes last, and each leaf is eaten once.

// A twig never lengthens or moves. Its leaves are those numbered from `eaten` up to `sprouted`, so
// as long as neither count falls, a leaf that's been eaten never returns.
pub spec fn twig_lasts(was: Twig, now: Twig) -> Bool {
  now.height == was.height
    and now.wild_offset == was.wild_offset
    and now.nips >= was.nips
    and now.offset().abs() <= was.offset().abs()
    and now.eaten >= was.eaten
    and now.sprouted >= was.sprouted
}

pub spec fn crown_lasts(was: Crown, now: Crown) -> Bool {
  now.twigs.size == was.twigs.size and every k, twig in was.twigs { twig_lasts(twig, now.twigs[k]) }
}

pub spec fn tree_lasts(was: Tree, now: Tree) -> Bool {
  now.place == was.place
    and now.number == was.number
    and now.lifespan == was.lifespan
    and was.age <= now.age <= was.age + 1
    and crown_lasts(was.crown, now.crown)
}

// Every tree stays, with its shape, until its last tick of withering.
pub spec fn shapes_last(before: [Tree], after: [Tree]) -> Bool {
  every was in before {
    was.age + 1 >= was.lifespan + withering_ticks or any now in after { tree_lasts(was, now) }
  }
}

// A giraffe eats only leaves within reach.

spec fn is_at_its_height(kin: Kin, twig: Twig) -> Bool {
  kin.height * 72 / 100 <= twig.height <= kin.height
}

pub spec fn reaches(kin: Kin, feet: Spot, trunk: Spot, twig: Twig) -> Bool {
  is_at_its_height(kin, twig)
    and (trunk.x + twig.offset() - feet.x).abs() <= kin.height * 60 / 100
    and (trunk.y - feet.y).abs() <= 100
}

// The giraffe was browsing this tree, has swallowed something, and can reach this twig.
pub spec fn could_have_bitten(was: Giraffe, now: Giraffe, trunk: Spot, twig: Twig) -> Bool {
  was.activity is :browsing(berth, _, _)
    and berth.tree == trunk
    and now.swallowed > was.swallowed
    and reaches(now.kin, now.place, trunk, twig)
}

spec fn is_unbitten(was: Twig, now: Twig) -> Bool {
  now.eaten == was.eaten and now.nips == was.nips
}

pub spec fn only_grows(was: Crown, now: Crown) -> Bool {
  now.twigs.size == was.twigs.size
    and every j, twig in was.twigs { is_unbitten(twig, now.twigs[j]) }
}

// A twig loses leaves or length only to a giraffe that can reach it.
pub spec fn bites_are_in_reach(
  was: Tree,
  now: Tree,
  herd_before: [Giraffe],
  herd: [Giraffe],
) -> Bool {
  now.crown.twigs.size == was.crown.twigs.size
    and herd.size == herd_before.size
    and every j, twig in was.crown.twigs {
      is_unbitten(twig, now.crown.twigs[j])
        or any k, giraffe in herd { could_have_bitten(herd_before[k], giraffe, was.place, twig) }
    }
}

spec fn is_bitten(was: Tree, now: Tree) -> Bool {
  now.crown.twigs.size == was.crown.twigs.size
    and any j, twig in was.crown.twigs { now.crown.twigs[j].eaten > twig.eaten }
}

// Browsing takes leaves, and alarms the tree that loses them. It does nothing else to a tree.
pub spec fn is_only_browsed(was: Tree, now: Tree) -> Bool {
  tree_lasts(was, now)
    and now.age == was.age
    and now.wariness == was.wariness
    and now.bitterness == was.bitterness
    and now.diary.warnings == was.diary.warnings
    and (is_seedling(now) or not is_seedling(was))
    and (if is_bitten(was, now) { is_alive(now) and now.alarm > 0 } else { now.alarm == was.alarm })
    and every j, twig in was.crown.twigs { now.crown.twigs[j].sprouted == twig.sprouted }
}

// A giraffe leaves a tree when its intake falls below what it has lately averaged elsewhere.

// This is mouthful / ticks_per_mouthful < food / ticks, without the rounding.
pub spec fn is_too_poor(meals: [Meal], tree: Spot, mouthful: Int) -> Bool {
  others = meals.filter(meal => meal.tree != tree)
  food = others.sum(meal => meal.food)
  ticks = others.sum(meal => meal.ticks)
  mouthful == 0 or (ticks > 0 and mouthful * ticks < food * ticks_per_mouthful)
}

// There's one new meal at the end. If that's one too many, it's the oldest that's forgotten.
spec fn keeps_the_latest(before: [Meal], after: [Meal]) -> Bool {
  forgotten = if before.size < meals_remembered { 0 } else { 1 }
  after.size > 0 and after[..after.size - 1] == before[forgotten..]
}

// A visit adds to the last meal if that was at the same tree, and is otherwise a meal of its own.
pub spec fn remembers_visit(
  before: [Meal],
  after: [Meal],
  tree: Spot,
  food: Int,
  ticks: Int,
) -> Bool {
  latest = after.last() else return false
  if before.last() is some(last) and last.tree == tree {
    after[..after.size - 1] == before[..before.size - 1]
      and latest.tree == tree
      and latest.food == last.food + food
      and latest.ticks == last.ticks + ticks
  } else {
    keeps_the_latest(before, after)
      and latest.tree == tree
      and latest.food == food
      and latest.ticks == ticks
  }
}

// What a browsing giraffe tasted in this tick, if anything.
spec fn new_mouthful(was: Appetite, now: Appetite) -> Size? {
  now.mouthfuls.get(was.mouthfuls.size)
}

spec fn visit_goes_on(was: Appetite, now: Appetite, food: Int) -> Bool {
  now.meals == was.meals and now.food == was.food + food and now.ticks == was.ticks + 1
}

spec fn visit_ends(was: Appetite, now: Appetite, tree: Spot, food: Int) -> Bool {
  remembers_visit(was.meals, now.meals, tree, was.food + food, was.ticks + 1)
    and now.food == 0
    and now.ticks == 0
}

pub spec fn leaves_when_poor(was: Giraffe, now: Giraffe) -> Bool {
  :browsing(berth, _, _) = was.activity else return visit_goes_on(was.appetite, now.appetite, 0)
  stays = now.activity is :browsing(kept, _, _) and kept == berth
  worth = new_mouthful(was.appetite, now.appetite)
    else return stays and visit_goes_on(was.appetite, now.appetite, 0)
  if is_too_poor(was.appetite.meals, berth.tree, worth) {
    now.activity == :deciding(berth, 0)
      and visit_ends(was.appetite, now.appetite, berth.tree, worth)
  } else {
    stays and visit_goes_on(was.appetite, now.appetite, worth)
  }
}

// The twig has leaves, at the giraffe's height and on its side of the trunk.
pub spec fn is_food(twig: Twig, kin: Kin, side: Side) -> Bool {
  twig.sprouted > twig.eaten
    and is_at_its_height(kin, twig)
    and (if side == :west { twig.wild_offset <= 0 } else { twig.wild_offset >= 0 })
}

pub spec fn has_food(tree: Tree, kin: Kin, side: Side) -> Bool {
  growing_ticks <= tree.age < tree.lifespan
    and any twig in tree.crown.twigs { is_food(twig, kin, side) }
}

// A mouthful is worth the leaves that were swallowed, times the sweetness of their tree. It's empty
// only if that tree has no food for this giraffe.
pub spec fn tastes_truly(was: Giraffe, now: Giraffe, trees: [Tree]) -> Bool {
  leaves = now.swallowed - was.swallowed
  :browsing(berth, _, _) = was.activity else return leaves == 0
  worth = new_mouthful(was.appetite, now.appetite) else return leaves == 0
  if leaves == 0 {
    worth == 0 and every tree in trees {
      tree.place != berth.tree or not has_food(tree, was.kin, berth.side)
    }
  } else {
    1 <= leaves <= 3 and worth > 0 and any tree in trees {
      tree.place == berth.tree
        and growing_ticks <= tree.age < tree.lifespan
        and worth == leaves * ((1000 - tree.bitterness) / 10)
    }
  }
}

// A giraffe never stalls. Otherwise one that stood still for ever would keep all the rules above.

spec fn blocks_between(from: Spot, to: Spot) -> Int {
  (to.x - from.x).abs() + (to.y - from.y).abs()
}

// One stride at most, which gets it nearer unless it's already there.
pub spec fn steps_toward(from: Spot, to: Spot, goal: Spot, stride: Int) -> Bool {
  (to.x - from.x).abs() <= stride
    and (to.y - from.y).abs() <= stride
    and (to == goal or blocks_between(to, goal) < blocks_between(from, goal))
}

// It counts the ticks while it decides, closes in while it walks, and while it browses it takes a
// mouthful each second, or as soon after that as its feet have stopped moving.
pub spec fn keeps_going(was: Giraffe, now: Giraffe) -> Bool {
  match was.activity {
    :deciding(left, ticks) => now.place == was.place
      and (now.activity is :walking(_)
        or (now.activity is :deciding(still_left, counted)
          and still_left == left
          and counted == ticks + 1))
    :walking(berth) => {
      doorstep = was.kin.doorstep(berth)
      steps_toward(was.place, now.place, doorstep, 19)
        and now.activity
          == (if now.place == doorstep { :browsing(berth, none, 0) } else { was.activity })
    }
    :browsing(berth, _, ticks) => match new_mouthful(was.appetite, now.appetite) {
      some(worth) => now.place == was.place
        and (worth == 0 or ticks + 1 >= 10)
        and (now.activity == :browsing(berth, none, 0) or now.activity == :deciding(berth, 0))
      none => now.activity is :browsing(_, some(_), counted)
        and counted == ticks + 1
        and (counted < 10 or now.place != was.place)
        and blocks_between(was.place, now.place) <= 24
    }
  }
}

// Between mouthfuls it keeps to one twig while that has food, and only moves to stand nearer to it.
pub spec fn closes_on_its_twig(was: Giraffe, now: Giraffe, tree: Tree) -> Bool {
  :browsing(berth, wanted, _) = was.activity else return true
  :browsing(_, some(picked), _) = now.activity else return true
  twigs = tree.crown.twigs
  berth.tree != tree.place
    or (twigs.get(picked) is some(twig)
      and is_food(twig, was.kin, berth.side)
      and (if wanted is some(kept) and twigs.get(kept) is some(old_twig) {
        picked == kept or not is_food(old_twig, was.kin, berth.side)
      })
      and (now.place == was.place
        or steps_toward(
          was.place,
          now.place,
          was.kin.stance(berth, twig.offset(), twig.height),
          12,
        )))
}

// A side of a tree that has food for a giraffe, and isn't the tree that it has just left.
pub spec fn is_worth_trying(giraffe: Giraffe, tree: Tree, side: Side) -> Bool {
  has_food(tree, giraffe.kin, side)
    and not (giraffe.activity is :deciding(some(left), _) and left.tree == tree.place)
}

// It's browsing there, walking there, or has been called there.
pub spec fn holds(giraffe: Giraffe, berth: Berth) -> Bool {
  giraffe.call == berth
    or (giraffe.activity is :walking(own) | :browsing(own, _, _) and own == berth)
}

pub spec fn is_taken(herd: [Giraffe], tree: Spot, side: Side) -> Bool {
  any other in herd { holds(other, Berth { tree, side }) }
}

pub spec fn has_nowhere_to_go(giraffe: Giraffe, herd: [Giraffe], trees: [Tree]) -> Bool {
  every tree in trees {
    every side: Side {
      not is_worth_trying(giraffe, tree, side) or is_taken(herd, tree.place, side)
    }
  }
}

// It sets out for food at another tree, and only waits past 14 ticks if all of that is taken.
pub spec fn moves_on(was: Giraffe, now: Giraffe, herd: [Giraffe], trees: [Tree]) -> Bool {
  match (was.activity, now.activity) {
    (:deciding(_, _), :walking(berth)) => any tree in trees {
      tree.place == berth.tree and is_worth_trying(was, tree, berth.side)
    }
    (_, :deciding(_, ticks)) => ticks < 14 or has_nowhere_to_go(now, herd, trees)
    else => true
  }
}

// No two giraffes share one side of a tree.

spec fn is_clear_of(giraffe: Giraffe, other: Giraffe) -> Bool {
  (if giraffe.call is some(berth) { not holds(other, berth) })
    and (if giraffe.activity is :walking(berth) | :browsing(berth, _, _) {
      not holds(other, berth)
    })
}

pub spec fn share_no_side(herd: [Giraffe]) -> Bool {
  every k, giraffe in herd {
    every j, other in herd { j == k or is_clear_of(giraffe, other) }
  }
}

// A called giraffe goes to that tree before any other.

spec fn is_there(giraffe: Giraffe, tree: Spot) -> Bool {
  match giraffe.activity {
    :browsing(berth, _, _) => berth.tree == tree
    :deciding(left, _) => left?.tree == tree
    :walking(_) => false
  }
}

spec fn is_open_to(kin: Kin, herd: [Giraffe], tree: Tree, side: Side) -> Bool {
  has_food(tree, kin, side) and not is_taken(herd, tree.place, side)
}

spec fn squared_walk(giraffe: Giraffe, tree: Spot, side: Side) -> Int {
  squared_distance(giraffe.place, giraffe.kin.doorstep(Berth { tree, side }))
}

// It's the first reason that applies, or else the open side with the shorter walk.
pub spec fn is_the_answer(answer: Answer, called: Giraffe, herd: [Giraffe], tree: Tree) -> Bool {
  (kin, place) = (called.kin, tree.place)
  (west, east) = (is_open_to(kin, herd, tree, :west), is_open_to(kin, herd, tree, :east))
  if not is_alive(tree) {
    answer == :dead
  } else if tree.age < growing_ticks {
    answer == :too_young
  } else if is_there(called, place) {
    answer == :already_there
  } else if any side: Side { holds(called, Berth { tree: place, side }) } {
    answer == :on_its_way
  } else if not has_food(tree, kin, :west) and not has_food(tree, kin, :east) {
    answer == :no_leaves
  } else if west and east {
    is_east_nearer = squared_walk(called, place, :east) < squared_walk(called, place, :west)
    answer == :coming(if is_east_nearer { :east } else { :west })
  } else if west or east {
    answer == :coming(if west { :west } else { :east })
  } else {
    answer == :no_room
  }
}

// A walker turns where it is, and any other giraffe goes on with what it's doing.
pub spec fn heeds(was: Giraffe, now: Giraffe, berth: Berth) -> Bool {
  has_the_same_body(was, now)
    and now.call == berth
    and now.activity == (if was.activity is :walking(_) { :walking(berth) } else { was.activity })
}

// It walks nowhere else, and has no call left once it's there.
pub spec fn minds_its_call(giraffe: Giraffe) -> Bool {
  berth = giraffe.call else return true
  if giraffe.activity is :walking(goal) { goal == berth } else { not is_there(giraffe, berth.tree) }
}

spec fn offers_food(trees: [Tree], berth: Berth, kin: Kin) -> Bool {
  any tree in trees { tree.place == berth.tree and has_food(tree, kin, berth.side) }
}

// In its own turn, only arriving ends a giraffe's call.
pub spec fn carries_its_call(was: Giraffe, now: Giraffe) -> Bool {
  has_arrived = was.activity is :walking(_) and now.activity is :browsing(_, _, _)
  now.call == (if has_arrived { none } else { was.call })
}

pub spec fn only_lapses(was: Giraffe, now: Giraffe, trees: [Tree]) -> Bool {
  stands =
    was.activity is :walking(_) or (was.call is some(berth) and offers_food(trees, berth, was.kin))
  has_the_same_body(was, now)
    and now.activity == was.activity
    and now.call == (if stands { was.call } else { none })
}

// A call ends when the giraffe arrives, or if its food goes before it has set out. Until then it
// pauses no longer than usual. No call comes from nowhere.
pub spec fn keeps_its_call(was: Giraffe, now: Giraffe, trees: [Tree]) -> Bool {
  berth = was.call else return now.call is none
  if was.activity is :walking(_) {
    now.call == (if now.activity is :browsing(_, _, _) { none } else { was.call })
  } else if offers_food(trees, berth, was.kin) {
    now.call == berth and not (now.activity is :deciding(_, ticks) and ticks >= 14)
  } else {
    now.call is none
  }
}

// Warnings reach trees only by traveling through the air.

// A puff goes with the wind, give or take an eddy, and always downwind.
pub spec fn is_carried(was: Puff, now: Puff, blowing: Wind) -> Bool {
  east = now.place.x - was.place.x
  north = now.place.y - was.place.y
  now.number == was.number
    and now.source == was.source
    and now.sender == was.sender
    and now.biter == was.biter
    and now.age == was.age + 1
    and (east - blowing.east).abs() <= strongest_eddy
    and (north - blowing.north).abs() <= strongest_eddy
    and east * blowing.east + north * blowing.north > 0
}

// Each puff that hasn't faded is carried on, just once.
pub spec fn are_carried(before: [Puff], after: [Puff], blowing: Wind) -> Bool {
  lasting = before.filter(puff => puff.age < lifetime)
  after.size == lasting.size and every k, was in lasting { is_carried(was, after[k], blowing) }
}

// There's one new puff at each alarmed tree, and none anywhere else.
pub spec fn are_given_off(fresh: [Puff], trees: [Tree]) -> Bool {
  alarmed = trees.filter(tree => tree.alarm > 0)
  fresh.size == alarmed.size and every k, puff in fresh {
    puff.age == 0
      and puff.source == alarmed[k].place
      and puff.sender == alarmed[k].number
      and puff.place == puff.source
  }
}

pub spec fn air_moves(
  before: [Puff],
  after: [Puff],
  blowing: Wind,
  trees: [Tree],
  tick: Int,
) -> Bool {
  carried = before.filter(puff => puff.age < lifetime).size
  carried <= after.size
    and are_carried(before, after[..carried], blowing)
    and (if tick % ticks_between_puffs == 0 {
      are_given_off(after[carried..], trees)
    } else {
      after.size == carried
    })
}

// Another tree's puff covers this place, and has been carried there.
spec fn is_scented(place: Spot, puffs: [Puff]) -> Bool {
  any puff in puffs {
    puff.source != place
      and 0 < puff.age < lifetime
      and squared_distance(puff.place, place) <= puff.radius() * puff.radius()
  }
}

// A tree grows warier just when it's scented, and more bitter only if it's alarmed or wary.
pub spec fn heeds_the_air(was: Tree, now: Tree, puffs: [Puff]) -> Bool {
  (now.wariness > was.wariness) == (is_scented(was.place, puffs) and was.wariness < most_wary)
    and (now.bitterness <= was.bitterness or was.alarm > 0 or now.wariness > 0)
    and (now.bitterness > was.bitterness or was.alarm == 0 or was.bitterness == most_bitter)
}

// Only a bite of a living tree's own leaves alarms it in a tick. Otherwise its alarm runs down.
pub spec fn is_alarmed_by_bites(was: Tree, now: Tree) -> Bool {
  if is_bitten(was, now) {
    is_alive(now) and now.alarm > 0
  } else {
    now.alarm == max(was.alarm - 1, 0)
  }
}

// A false alarm costs no leaves. It's the next ticks that sour the tree and let its scent go.
pub spec fn is_only_alarmed(was: Tree, now: Tree) -> Bool {
  now.alarm > 0
    and tree_lasts(was, now)
    and now.age == was.age
    and identical(now.crown, was.crown)
    and identical(now.diary, was.diary)
    and now.wariness == was.wariness
    and now.bitterness == was.bitterness
}

// Each leaf and each cut is entered once, at the tree that lost it, under the giraffe that took it.

spec fn is_blank(diary: Diary) -> Bool {
  diary.cuts.is_empty()
    and diary.warnings.is_empty()
    and every kin: Kin { diary.leaves.eaten_by(kin) == 0 }
}

pub spec fn leaves_lost(twigs: [Twig]) -> Int { twigs.sum(twig => twig.eaten) }

pub spec fn leaves_listed(diary: Diary) -> Int {
  spec leaves = diary.leaves
  leaves.eaten_by(:mosi)
    + leaves.eaten_by(:zuri)
    + leaves.eaten_by(:amani)
    + leaves.eaten_by(:jabu)
    + leaves.eaten_by(:nia)
    + leaves.eaten_by(:pip)
}

// There's one cut for each length that a twig has lost, and no other.
pub spec fn lists_the_cuts(diary: Diary, twigs: [Twig]) -> Bool {
  opaque

  (every cut in diary.cuts {
    0 <= cut.twig < twigs.size and 1 <= cut.nip <= twigs[cut.twig].nips
  })
    and every j, twig in twigs {
      every nip in 1..=twig.nips {
        diary.cuts.count(cut => cut.twig == j and cut.nip == nip) == 1
      }
    }
}

pub spec fn leaves_entered(trees: [Tree], kin: Kin) -> Int {
  trees.sum(tree => tree.diary.leaves.eaten_by(kin))
}

pub spec fn swallowed_at(place: Spot, was: Giraffe, now: Giraffe) -> Int {
  is_there = was.activity is :browsing(berth, _, _) and berth.tree == place
  if is_there { now.swallowed - was.swallowed } else { 0 }
}

spec fn keeps_its_cuts(was: Diary, now: Diary) -> Bool {
  now.cuts.size >= was.cuts.size and every c, cut in was.cuts { now.cuts[c] == cut }
}

spec fn is_at_the_cutters_height(cut: Cut, twigs: [Twig]) -> Bool {
  0 <= cut.twig < twigs.size and is_at_its_height(cut.kin, twigs[cut.twig])
}

// What one giraffe's turn does to a tree's diary, if it swallows this many leaves there.
pub spec fn credits(was: Tree, now: Tree, biter: Kin, leaves: Int) -> Bool {
  keeps_its_cuts(was.diary, now.diary)
    and (every kin: Kin {
      now.diary.leaves.eaten_by(kin)
        == was.diary.leaves.eaten_by(kin) + (if kin == biter { leaves } else { 0 })
    })
    and every c in was.diary.cuts.size..now.diary.cuts.size {
      cut = now.diary.cuts[c]
      cut.kin == biter and leaves > 0 and is_at_the_cutters_height(cut, was.crown.twigs)
    }
}

// Each giraffe's count goes up by what it swallowed at this tree.
pub spec fn credits_the_eaters(
  was: Tree,
  now: Tree,
  herd_before: [Giraffe],
  herd: [Giraffe],
) -> Bool {
  herd.size == herd_before.size and every k, giraffe in herd {
    now.diary.leaves.eaten_by(giraffe.kin)
      == was.diary.leaves.eaten_by(giraffe.kin) + swallowed_at(was.place, herd_before[k], giraffe)
  }
}

// The old cuts stay. A new one is under a giraffe that has just eaten here, and is at its height.
pub spec fn credits_the_cutters(was: Tree, now: Tree) -> Bool {
  keeps_its_cuts(was.diary, now.diary) and every c in was.diary.cuts.size..now.diary.cuts.size {
    cut = now.diary.cuts[c]
    now.diary.leaves.eaten_by(cut.kin) > was.diary.leaves.eaten_by(cut.kin)
      and is_at_the_cutters_height(cut, was.crown.twigs)
  }
}

// A diary tells only of scent that reached its tree through the air.

pub spec fn is_brought_by(warning: Warning, puff: Puff, place: Spot) -> Bool {
  warning.sender == puff.sender
    and warning.source == puff.source
    and warning.biter == puff.biter
    and puff.source != place
    and puff.age < lifetime
    and squared_distance(puff.place, place) <= puff.radius() * puff.radius()
}

// The old warnings stay. A new one is dated now, and is of a puff that lies on the living tree.
pub spec fn tells_only_of_scent(was: Tree, now: Tree, puffs: [Puff]) -> Bool {
  (before, after) = (was.diary.warnings, now.diary.warnings)
  after.size >= before.size
    and (every w, warning in before { after[w] == warning })
    and every w in before.size..after.size {
      is_alive(now)
        and after[w].age == now.age
        and any puff in puffs { is_brought_by(after[w], puff, now.place) }
    }
}

// All that a tick does to a tree before the giraffes take their turns.
pub spec fn only_ages(was: Tree, now: Tree, puffs: [Puff]) -> Bool {
  tree_lasts(was, now)
    and now.age == was.age + 1
    and now.alarm == max(was.alarm - 1, 0)
    and only_grows(was.crown, now.crown)
    and heeds_the_air(was, now, puffs)
    and identical(now.diary.leaves, was.diary.leaves)
    and now.diary.cuts == was.diary.cuts
    and tells_only_of_scent(was, now, puffs)
}

// All that a whole tick does to a tree.
pub spec fn ticks_lawfully(
  was: Tree,
  now: Tree,
  herd_before: [Giraffe],
  herd: [Giraffe],
  puffs: [Puff],
) -> Bool {
  bites_are_in_reach(was, now, herd_before, herd)
    and heeds_the_air(was, now, puffs)
    and is_alarmed_by_bites(was, now)
    and credits_the_eaters(was, now, herd_before, herd)
    and credits_the_cutters(was, now)
    and tells_only_of_scent(was, now, puffs)
}
