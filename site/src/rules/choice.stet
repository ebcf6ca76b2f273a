// Which crown a giraffe tries next, and whether it stays near a shorter companion.
import ./appetite { ticks_per_mouthful }
import ./berths
import ./giraffe { Giraffe }
import ./kin { Berth, Kin, Side }
import ./laws
import ./plain { Spot }
import ./tree { Tree }
import ./twig { leaves_per_bite }
import ./wind { Wind }

// Two giraffes are keeping company if their trees are this close.
pub const near = 1100

// Few visits have more mouthfuls, since the tree turns bitter first.
const longest_visit = 14

// Four mouthfuls of sweet leaves, in the units of a Prospect's `worth`.
const worth_the_walk = 4 * leaves_per_bite * 100 * 100

// A giraffe that has come to the upwind end of the woodland circles back, to start over.
pub type Course = upwind | downwind | circling_back | called

pub data Choice { kin: Kin, berth: Berth, course: Course, companion: Kin, is_together: Bool }

// An open berth. `worth` is what a visit looks to offer, `walk` is in ticks, and `upwind` runs from
// 100 for straight into the wind to -100 for straight down it.
data Prospect { berth: Berth, worth: Int, walk: Int, upwind: Int }

// A giraffe can't see which trees are wary, but it has learned that those upwind seldom are. When
// it's circling back, a long walk is the point, since it leaves more trees ahead.
fn Prospect.promise(self, is_circling: Bool) -> Int {
  if is_circling { return @worth * max(-@upwind * @walk, 1) }
  @worth * (100 + @upwind * 7 / 10) / (@walk + longest_visit * ticks_per_mouthful / 2)
}

// A call comes first. Without one, it's none if no free tree has anything that the giraffe can
// reach.
pub fn choose(chooser: Giraffe, herd: [Giraffe], trees: [Tree], blowing: Wind) -> Choice? {
  claim if chooser.call is some(berth) {
    result?.berth == berth
  } else if result is some(made) {
    not laws.is_taken(herd, made.berth.tree, made.berth.side) and any tree in trees {
      tree.place == made.berth.tree and laws.is_worth_trying(chooser, tree, made.berth.side)
    }
  } else {
    laws.has_nowhere_to_go(chooser, herd, trees)
  }

  companion = companion_of(chooser, herd)
  if chooser.call is some(berth) {
    return Choice {
      kin: chooser.kin,
      berth,
      course: :called,
      companion: companion.kin,
      is_together: false,
    }
  }

  options = prospects(chooser, herd, trees, blowing)
  is_circling = not options.any(option => option.upwind > 0 and option.worth >= worth_the_walk)
  best = try options.max_by(option => option.promise(is_circling))

  meeting_place = companion.berth()?.tree else companion.place
  nearby = options.filter(option => option.berth.tree.is_within(near, meeting_place))
  least_promise = best.promise(is_circling) * (100 - chooser.kin.devotion) / 100
  chosen = match nearby.max_by(option => option.promise(is_circling)) {
    some(close) if close.promise(is_circling) >= least_promise => close
    else => best
  }

  Choice {
    kin: chooser.kin,
    berth: chosen.berth,
    course: if chosen.upwind > 0 {
      :upwind
    } else if is_circling {
      :circling_back
    } else {
      :downwind
    },
    companion: companion.kin,
    is_together: chosen.berth.tree.is_within(near, meeting_place),
  }
}

// The nearest giraffe that's shorter. The calf has none, and looks to its mother.
fn companion_of(chooser: Giraffe, herd: [Giraffe]) -> Giraffe {
  shorter = herd.filter(other => other.kin.height < chooser.kin.height)
  shorter.min_by(other => other.place.distance_to(chooser.place))
    else herd.first_where(other => other.kin == :zuri)
    else chooser
}

fn last_tree(chooser: Giraffe) -> Spot? {
  if chooser.activity is :deciding(some(left), _) { left.tree } else { none }
}

fn prospects(chooser: Giraffe, herd: [Giraffe], trees: [Tree], blowing: Wind) -> List<Prospect> {
  claim every option in result {
    not laws.is_taken(herd, option.berth.tree, option.berth.side) and any tree in trees {
      tree.place == option.berth.tree and laws.is_worth_trying(chooser, tree, option.berth.side)
    }
  }

  claim if result.is_empty() { laws.has_nowhere_to_go(chooser, herd, trees) }

  var found = List<Prospect>()
  for tree in trees {
    if last_tree(chooser) == tree.place { continue }
    upwind = how_upwind(last_tree(chooser) else chooser.place, tree.place, blowing)
    for side in Side.all {
      if not berths.is_open(tree, chooser.kin, side, herd) { continue }
      berth = Berth { tree: tree.place, side }
      worth = worth_hoped_for(chooser.kin, tree, side)
      walk = chooser.place.distance_to(chooser.kin.doorstep(berth)) / chooser.kin.stride()
      found.push(Prospect { berth, worth, walk, upwind })
    }
  }

  found
}

// A giraffe can see how many leaves are at its height, and how dark they've turned. A bitter tree
// is bad twice over, since its mouthfuls are poorer and there will be fewer of them.
fn worth_hoped_for(kin: Kin, tree: Tree, side: Side) -> Int {
  claim (result != 0) == any twig in tree.crown.twigs { laws.is_food(twig, kin, side) }

  leaves = tree.crown.twigs.sum(twig => if kin.can_browse(twig, side) { twig.leaves() } else { 0 })
  min(leaves, longest_visit * leaves_per_bite) * tree.sweetness() * tree.sweetness()
}

fn how_upwind(from: Spot, to: Spot, blowing: Wind) -> Int {
  speed = Spot { x: 0, y: 0 }.distance_to(Spot { x: blowing.east, y: blowing.north })
  -100 * blowing.along(from, to) / (speed * max(from.distance_to(to), 1))
}
