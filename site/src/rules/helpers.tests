// What the tests know of the savanna that the page shows, whose seed is 1. Their times are in
// seconds from the page's opening. The watcher, the scribe and the herald may use these, so keep
// their numbers and searches apart from the code's.
import ./crown { Reach }
import ./kin { Kin }
import ./plain { Spot }
import ./savanna { Savanna }
import ./tree { Tree }

// The page opens this far into the savanna's life.
const opening_seconds = 45

// The first tree to die, and when it does. The herd hasn't touched it when the page opens.
pub const old_tree = Spot { x: 2700, y: 2900 }
pub const death_second = 14 * 60 + 40

// These are named for what they are, or who eats there, soon after the page opens.
pub const most_eaten_tree = Spot { x: 2150, y: 1150 }
pub const quiet_tree = Spot { x: -1750, y: 250 }
pub const bitter_tree = Spot { x: 1500, y: 450 }
pub const jabus_tree = Spot { x: -950, y: 750 }
pub const mosis_tree = Spot { x: 650, y: 1350 }
pub const nias_tree = Spot { x: 250, y: 150 }
pub const middle_tree = Spot { x: -450, y: 2000 }
pub const northern_tree = Spot { x: 1900, y: 3950 }

// It covers every twig of a tree that stands within a meter of (0, 0).
pub const anywhere = Reach { feet: Spot { x: 0, y: 0 }, lowest: 0, highest: 900, span: 900 }

pub fn tick_at(second: Int) -> Int { (opening_seconds + second) * 10 }

pub fn second_of(savanna: Savanna) -> Int { savanna.ticks / 10 - opening_seconds }

pub fn run_until(edit savanna: Savanna, second: Int) {
  while savanna.ticks < tick_at(second) { savanna.tick() }
}

pub fn savanna_at(second: Int) -> Savanna {
  var savanna = Savanna.new(1)
  run_until(edit savanna, second)
  savanna
}

pub fn tree_at(savanna: Savanna, place: Spot) -> Tree {
  savanna.woodland.trees.first_where(tree => tree.place == place) else panic("no tree is there")
}

// A tickle raises an alarm of 50 ticks, and a bite one of only 20.
pub fn is_just_tickled(tree: Tree) -> Bool { tree.alarm == 50 }

pub fn walks_to(savanna: Savanna, kin: Kin) -> Spot? {
  if savanna.herd[Int(kin)].activity is :walking(berth) { berth.tree } else { none }
}
