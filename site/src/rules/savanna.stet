// The whole of the rules: the weather, the woodland and the herd, a tick at a time.
import math { pi }
import random { Rng }
import ./air { Puff }
import ./calls { Answer }
import ./choice { Choice }
import ./giraffe { Giraffe }
import ./kin { Berth, Kin }
import ./laws
import ./plain { Spot, ticks_per_second }
import ./tree { Tree }
import ./wind { Weather }
import ./woodland { Woodland }

const trees_in_a_grove = 3

// Wild seedlings come up while there are fewer trees than this.
pub const wild_trees = 15

// The first trees stand in loose groves, with clearings to see the giraffes cross.
const first_trees: [(Int, Int); _] = [
  (-1750, 250), (-950, 750), (-1950, 1350), (250, 150), (1500, 450), (2150, 1150), (650, 1350),
  (-450, 2000), (1500, 2300), (-1600, 2700), (-2700, 3000), (2700, 2900), (450, 3300),
  (-900, 3900), (1900, 3950),
]

// `choices` are those that were made in the last tick, and `lapsed` are the giraffes whose calls
// lapsed in it.
pub type Savanna {
  pub readonly woodland: Woodland,
  pub readonly herd: List<Giraffe>,
  pub readonly weather: Weather,
  pub readonly choices: List<Choice> = [],
  pub readonly lapsed: List<Kin> = [],
  pub readonly ticks: Int = 0,
  rng: Rng,
}
  // Each leaf that was eaten went into exactly one giraffe.
  claim @herd.sum(giraffe => giraffe.swallowed) == @woodland.eaten

  // All that a giraffe has eaten is in the standing trees' diaries, or came from trees that have
  // gone.
  claim every k, giraffe in @herd { Int(giraffe.kin) == k }
  claim every giraffe in @herd {
    laws.leaves_entered(@woodland.trees, giraffe.kin) + @woodland.gone.eaten_by(giraffe.kin)
      == giraffe.swallowed
  }

  // A side that's kept for a called giraffe counts as its own.
  claim laws.share_no_side(@herd)
  claim every giraffe in @herd { laws.minds_its_call(giraffe) }

  // The page changes a savanna only by these methods.
  claim every pub method { laws.shapes_last(old @woodland.trees, @woodland.trees) }

  // Between ticks, nothing touches a puff, only a call touches a giraffe, and only a tickle touches
  // a standing tree.
  claim every pub method except [tick] { identical(@woodland.air, old @woodland.air) }
  claim every pub method except [tick, call] { identical(@herd, old @herd) }
  claim every pub method except [tick, tickle] {
    laws.only_adds_seedlings(old @woodland.trees, @woodland.trees)
  }

// The wind starts in the west, and the herd in the east.
pub fn Savanna.new(seed: u32) -> Savanna {
  claim result.woodland.air.puffs.is_empty()
  claim every tree in result.woodland.trees { laws.is_seedling(tree) }

  var woodland = Woodland(), rng = random.new(seed), herd = List<Giraffe>()
  for (x, y) in first_trees { _ = woodland.plant(Spot { x, y }, edit rng) }
  for k, kin in Kin.all {
    herd.push(Giraffe.new(kin, Spot { x: 2300, y: 2400 - k * 400 }))
  }

  Savanna { woodland, herd, weather: Weather.new(pi * 0.02), rng }
}

// The wind turns, the woodland ages, each giraffe takes its turn, and those that are ready move on.
pub fn Savanna.tick(edit self) {
  spec trees = (old self).woodland.trees
  spec herd = (old self).herd
  claim @ticks == old @ticks + 1 and @herd.size == herd.size

  // A giraffe leaves at the first mouthful that's too poor.
  claim every k, was in herd {
    @herd[k].kin == was.kin and laws.leaves_when_poor(was, @herd[k])
  }

  claim every k, was in herd { laws.tastes_truly(was, @herd[k], @woodland.trees) }

  // It never stalls, and when it leaves a tree it goes to another.
  claim every k, was in herd { laws.keeps_going(was, @herd[k]) }
  claim every k, was in herd { laws.moves_on(was, @herd[k], @herd, @woodland.trees) }

  claim every k, was in herd { laws.keeps_its_call(was, @herd[k], @woodland.trees) }

  // Each tree is new, or is one that the claims below cover.
  claim every now in @woodland.trees {
    laws.is_seedling(now)
      or any was in trees { laws.is_same_tree(was, now) and laws.tree_lasts(was, now) }
  }

  // Only leaves within reach are eaten.
  claim every was in trees {
    every now in @woodland.trees {
      if laws.is_same_tree(was, now) { laws.bites_are_in_reach(was, now, herd, @herd) }
    }
  }

  // Warnings travel only by air.
  claim laws.air_moves(old @woodland.air.puffs, @woodland.air.puffs, @weather.wind(), trees, @ticks)
  claim every was in trees {
    every now in @woodland.trees {
      if laws.is_same_tree(was, now) {
        laws.heeds_the_air(was, now, @woodland.air.puffs) and laws.is_alarmed_by_bites(was, now)
      }
    }
  }

  // A diary tells of the bites that were taken at its tree, and of the scent that reached it.
  claim every was in trees {
    every now in @woodland.trees {
      if laws.is_same_tree(was, now) {
        laws.credits_the_eaters(was, now, herd, @herd)
          and laws.credits_the_cutters(was, now)
          and laws.tells_only_of_scent(was, now, @woodland.air.puffs)
      }
    }
  }

  @ticks += 1
  @weather.tick()
  @age_the_woodland()
  spec aged = @woodland.trees
  @browse()

  // The claims above are about a whole tick, and those two steps each speak only of their own half.
  // Browsing keeps the trees in order, so `aged[t]` is how `now` stood between them.
  prove every was in trees {
    every t, now in @woodland.trees {
      if laws.is_same_tree(was, now) {
        laws.ticks_lawfully(was, now, herd, @herd, @woodland.air.puffs)
      }
    }
  } by {
    if laws.is_same_tree(was, now) {
      aged_then_browsed(was, aged[t], now, herd, @herd, @woodland.air.puffs)
    }
  }

  @move_on()
}

// Joins the two halves of a tick for one tree.
proof fn aged_then_browsed(
  was: Tree,
  aged: Tree,
  now: Tree,
  before: [Giraffe],
  herd: [Giraffe],
  puffs: [Puff],
) {
  require laws.only_ages(was, aged, puffs) and laws.is_only_browsed(aged, now)
  require laws.bites_are_in_reach(aged, now, before, herd)
  require laws.credits_the_eaters(aged, now, before, herd) and laws.credits_the_cutters(aged, now)
  claim laws.ticks_lawfully(was, now, before, herd, puffs)
}

// The scent drifts, the trees smell it and grow, a withered one goes, and a seedling may come up.
// That shifts the trees in their list, so the claims match them up by place.
fn Savanna.age_the_woodland(edit self) {
  spec trees = (old self).woodland.trees
  claim identical(self, Savanna { ..old self, woodland: @woodland, rng: @rng })
  claim laws.air_moves(old @woodland.air.puffs, @woodland.air.puffs, @weather.wind(), trees, @ticks)
  claim every now in @woodland.trees {
    laws.is_seedling(now)
      or any was in trees { laws.is_same_tree(was, now) and laws.tree_lasts(was, now) }
  }

  claim every was in trees {
    every now in @woodland.trees {
      if laws.is_same_tree(was, now) { laws.only_ages(was, now, @woodland.air.puffs) }
    }
  }

  claim laws.shapes_last(trees, @woodland.trees)

  @woodland.tick(@weather.wind(), @ticks)
  @woodland.clear_dead_wood()
  @sow()
}

// A wild seedling takes the most open of a few places.
fn Savanna.sow(edit self) {
  claim identical(self, Savanna { ..old self, woodland: @woodland, rng: @rng })
  claim identical(@woodland.air, old @woodland.air)
  claim laws.only_adds_seedlings(old @woodland.trees, @woodland.trees)

  if @ticks % (3 * ticks_per_second) != 0 or @woodland.trees.size >= wild_trees { return }
  var clearing = @somewhere()
  for _ in 0..8 {
    other = @somewhere()
    if @woodland.elbow_room(other) > @woodland.elbow_room(clearing) { clearing = other }
  }

  _ = @woodland.plant(clearing, edit @rng)
}

// The giraffes take turns, so each one finds what the last has left.
fn Savanna.browse(edit self) {
  spec trees = (old self).woodland.trees
  spec herd = (old self).herd
  claim identical(self, Savanna { ..old self, woodland: @woodland, herd: @herd })
  claim identical(@woodland.air, old @woodland.air)
  claim @woodland.trees.size == trees.size and @herd.size == herd.size
  claim every k, was in herd {
    @herd[k].kin == was.kin and laws.leaves_when_poor(was, @herd[k])
  }

  claim every k, was in herd { laws.tastes_truly(was, @herd[k], @woodland.trees) }
  claim every k, was in herd { laws.keeps_going(was, @herd[k]) }
  claim every k, was in herd { laws.carries_its_call(was, @herd[k]) }
  claim every k, was in herd {
    was.activity is not :deciding(_, _) or @herd[k].activity is :deciding(_, _)
  }

  claim every t, was in trees { laws.is_only_browsed(was, @woodland.trees[t]) }
  claim every t, was in trees {
    laws.bites_are_in_reach(was, @woodland.trees[t], herd, @herd)
  }

  claim every t, was in trees {
    laws.credits_the_eaters(was, @woodland.trees[t], herd, @herd)
  }

  claim every t, was in trees { laws.credits_the_cutters(was, @woodland.trees[t]) }

  for k in 0..@herd.size {
    invariant @herd.size == herd.size
      and every later in k..herd.size { identical(@herd[later], herd[later]) }

    @herd[k].tick(edit @woodland)
  }
}

// Calls lapse first, so that a giraffe whose call has lapsed chooses for itself.
fn Savanna.move_on(edit self) {
  // This only changes where a giraffe is going, so what's been shown of its bites still holds.
  claim identical(@woodland, old @woodland) and @herd.size == old @herd.size
  claim every k, was in old @herd { laws.only_changes_course(was, @herd[k]) }
  claim every k, was in old @herd { laws.keeps_its_call(was, @herd[k], @woodland.trees) }
  claim every k, was in old @herd { laws.moves_on(was, @herd[k], @herd, @woodland.trees) }

  @let_calls_lapse()
  @send_on()
}

fn Savanna.let_calls_lapse(edit self) {
  claim identical(self, Savanna { ..old self, herd: @herd, lapsed: @lapsed })
  claim @herd.size == old @herd.size
  claim every k, was in old @herd { laws.only_lapses(was, @herd[k], @woodland.trees) }

  @lapsed.clear()
  for edit giraffe in @herd {
    if not calls.has_lapsed(giraffe, @woodland.trees) { continue }
    giraffe.forget_call()
    @lapsed.push(giraffe.kin)
  }
}

// They choose one at a time, so that no two pick the same berth.
fn Savanna.send_on(edit self) {
  // No call is left to lapse, so one that's answered is to food.
  proved require every giraffe in @herd { laws.only_lapses(giraffe, giraffe, @woodland.trees) }
  claim every giraffe in @herd { giraffe.call is none or not giraffe.is_ready_to_go() }
  claim identical(self, Savanna { ..old self, herd: @herd, choices: @choices })
  claim @herd.size == old @herd.size
  claim every k, was in old @herd { laws.only_sets_out(was, @herd[k]) }
  claim every k, was in old @herd { laws.moves_on(was, @herd[k], @herd, @woodland.trees) }

  @choices.clear()
  for k in 0..@herd.size {
    if not @herd[k].is_ready_to_go() { continue }
    chosen = choice.choose(@herd[k], @herd, @woodland.trees, @weather.wind()) else continue
    @herd[k].set_out(chosen.berth)
    @choices.push(chosen)
  }
}

// A place on the plain, at random.
pub fn Savanna.somewhere(edit self) -> Spot {
  y = @rng.between(0, plain.depth)
  Spot { x: @rng.between(-plain.half_width(y), plain.half_width(y)), y }
}

pub fn Savanna.turn_wind(edit self, angle: F64, strength: F64) { @weather.turn(angle, strength) }

pub fn Savanna.tickle(edit self, tree: Spot) {
  claim @woodland.trees.size == old @woodland.trees.size
  claim every k, was in old @woodland.trees {
    spec now = @woodland.trees[k]
    if was.place == tree and laws.is_alive(was) {
      laws.is_only_alarmed(was, now)
    } else {
      identical(now, was)
    }
  }

  if @woodland.find(tree) is some(index) { @woodland.tickle(index) }
}

// A tree that has gone counts as dead.
pub fn Savanna.call(edit self, kin: Kin, tree: Spot) -> Answer {
  claim identical(self, Savanna { ..old self, herd: @herd })
  claim result is :coming(_) or identical(self, old self)
  claim result == :dead or any stood in @woodland.trees { stood.place == tree }
  claim every stood in @woodland.trees {
    stood.place != tree or laws.is_the_answer(result, old @herd[Int(kin)], old @herd, stood)
  }

  claim @herd.size == old @herd.size
  claim every k, was in old @herd {
    if was.kin == kin and result is :coming(side) {
      laws.heeds(was, @herd[k], Berth { tree, side })
    } else {
      identical(@herd[k], was)
    }
  }

  // No call takes a giraffe from a tree that it's browsing.
  claim every k, was in old @herd {
    was.activity is not :browsing(_, _, _) or @herd[k].activity == was.activity
  }

  index = @woodland.find(tree) else return :dead
  answer = calls.answer(@herd[Int(kin)], @herd, @woodland.trees[index])
  if answer is :coming(side) { @herd[Int(kin)].heed_call(Berth { tree, side }) }
  answer
}

// Plants a tree at the place and a couple more around it, as far as there's room. Returns how many.
pub fn Savanna.plant_grove(edit self, center: Spot) -> Int {
  claim result == @woodland.trees.size - old @woodland.trees.size and result <= trees_in_a_grove

  var planted = 0, place = center
  for _ in 0..80 {
    if planted < trees_in_a_grove and @woodland.plant(place, edit @rng) { planted += 1 }
    place = Spot { x: center.x + @rng.between(-800, 800), y: center.y + @rng.between(-800, 800) }
  }

  planted
}
