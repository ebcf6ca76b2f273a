// The rules of calls, as someone would keep them by watching the savanna. The herald remembers the
// calls itself, and measures both walks.
import random
import ./calls { Answer }
import ./giraffe { Giraffe }
import ./helpers { old_tree, tree_at }
import ./kin { Berth, Kin, Side }
import ./plain { Spot }
import ./savanna { Savanna }
import ./tree { Tree }
import ./watcher { expect_lawful_tick }

// `seen` has each kind of thing that has happened, so that the test can tell that it tried them
// all.
type Herald { calls: Map<Kin, Berth> = Map(), seen: Set<Text> = Set() }

fn has_leaves(tree: Tree, kin: Kin, side: Side) -> Bool {
  50 <= tree.age < tree.lifespan
    and tree.crown.twigs.any(
      twig => twig.sprouted > twig.eaten
        and kin.height * 72 / 100 <= twig.height <= kin.height
        and (if side == :west { twig.wild_offset <= 0 } else { twig.wild_offset >= 0 })
    )
}

fn Herald.berths_of(self, giraffe: Giraffe) -> Set<Berth> {
  var berths = Set<Berth>()
  if giraffe.activity is :walking(berth) | :browsing(berth, _, _) { berths.add(berth) }
  if @calls.get(giraffe.kin) is some(berth) { berths.add(berth) }
  berths
}

fn Herald.answer(self, herd: [Giraffe], kin: Kin, tree: Tree) -> Answer {
  giraffe = herd[Int(kin)]
  if tree.age < 50 { return :too_young }
  if tree.age >= tree.lifespan { return :dead }
  if giraffe.activity is :browsing(berth, _, _) | :deciding(some(berth), _) {
    if berth.tree == tree.place { return :already_there }
  }

  berths = Side.all.map(side => Berth { tree: tree.place, side })
  if berths.any(berth => @berths_of(giraffe).has(berth)) { return :on_its_way }
  leafy = berths.filter(berth => has_leaves(tree, kin, berth.side))
  if leafy.is_empty() { return :no_leaves }
  free = leafy.filter(berth => not herd.any(other => @berths_of(other).has(berth)))
  nearest = free.min_by(berth => {
    end = kin.doorstep(berth)
    ((end.x - giraffe.place.x).pow(2) + (end.y - giraffe.place.y).pow(2), berth.side != :west)
  })

  if nearest is some(berth) { :coming(berth.side) } else { :no_room }
}

fn Herald.call(edit self, edit savanna: Savanna, kin: Kin, place: Spot) {
  before = copy savanna.herd
  tree = tree_at(savanna, place)
  expected = @answer(before, kin, tree)
  expect savanna.call(kin, place) == expected
  @seen.add(match expected {
    :coming(side) => side.name
    :too_young => "too young"
    :dead => "dead"
    :already_there => "already there"
    :on_its_way => "on its way"
    :no_leaves => "no leaves"
    :no_room => "no room"
  })

  :coming(side) = expected else {
    expect savanna.herd == before
    return
  }

  if @calls.has(kin) { @seen.add("replaced") }
  @calls[kin] = Berth { tree: place, side }
  for k, was in before {
    now = savanna.herd[k]
    turns = was.kin == kin and was.activity is :walking(_)
    expect now.activity == (if turns { :walking(@calls[kin]) } else { was.activity })
    expect now.place == was.place and now.appetite == was.appetite
  }
}

fn Herald.watch_a_tick(edit self, edit savanna: Savanna) {
  before = copy savanna
  savanna.tick()
  expect_lawful_tick(before, savanna)
  var lapsed = List<Kin>()
  for k, now in savanna.herd {
    berth = copy (@calls.get(now.kin) else continue)
    has_food = savanna.woodland.trees.any(
      tree => tree.place == berth.tree and has_leaves(tree, now.kin, berth.side)
    )
    if before.herd[k].activity is :walking(_) {
      expect now.berth() == berth
      if now.activity is :browsing(_, _, _) { _ = @calls.swap_remove(now.kin) }
      if not has_food { @seen.add("walked for nothing") }
    } else if not has_food {
      _ = @calls.swap_remove(now.kin)
      lapsed.push(now.kin)
      @seen.add("lapsed")
    } else if before.herd[k].activity is :deciding(_, ticks) and ticks >= 13 {
      expect now.activity == :walking(berth)
      @seen.add("set out")
    }
  }

  expect savanna.lapsed == lapsed
  expect savanna.herd.all(giraffe => giraffe.call == @calls.get(giraffe.kin))
  held = savanna.herd.flat_map(giraffe => @berths_of(giraffe).keys())
  expect Set.of(held).size == held.size
}

// A viewer who calls at random, but mostly to the next tree to die or to the newest.
test "calls are answered and kept as a herald says, and the savanna's rules still hold" {
  set_time_limit(5m)
  seed: u32 = each(1, 2, 3)
  var savanna = Savanna.new(seed), herald = Herald {}, rng = random.new(seed)
  while savanna.ticks < 25 * 600 {
    places =
      savanna.woodland.trees.sorted_by(tree => tree.lifespan - tree.age).map(tree => tree.place)
    newest = savanna.woodland.trees.last()?.place else panic("no trees are left")
    place = [places[0], places[0], newest, places[rng.below(places.size)]][rng.below(4)]
    herald.call(edit savanna, Kin.all[rng.below(6)], place)
    for _ in 0..rng.below(40) { herald.watch_a_tick(edit savanna) }
  }

  // Leaves grow back too quickly for this viewer to be told that there are none.
  expect herald.seen.keys().sorted() == [
    "already there", "dead", "east", "lapsed", "no room", "on its way", "replaced",
    "set out", "too young", "walked for nothing", "west",
  ]
}

test "a giraffe that's called back for ten minutes keeps the rules, and its memory of elsewhere" {
  set_time_limit(120s)
  var savanna = Savanna.new(1), herald = Herald {}
  (kin, place) = (each(Kin.mosi, Kin.pip), old_tree)

  // After three minutes its memory is full.
  for _ in 0..each(0, 3) * 600 { herald.watch_a_tick(edit savanna) }
  var standards = List<Int>()
  for _ in 0..10 * 600 {
    herald.call(edit savanna, kin, place)
    herald.watch_a_tick(edit savanna)
    giraffe = savanna.herd[Int(kin)]
    if giraffe.activity is :deciding(some(left), 0) and left.tree == place {
      standards.push(giraffe.appetite.standard(place))
    }
  }

  expect standards.size > 20 and standards.all(standard => standard == standards[0] > 0)
}
