import ./watcher { expect_lawful_tick }

// Runs for some minutes, and returns the choices that were made.
fn run_for(edit savanna: Savanna, minutes: Int) -> List<Choice> {
  var choices = List<Choice>()
  for _ in 0..minutes * 60 * ticks_per_second {
    savanna.tick()
    choices.extend(savanna.choices)
  }

  choices
}

test "the herd mostly works upwind, whichever way that is" {
  var savanna = Savanna.new(1), choices = List<Choice>()
  angle = each(0.0, pi, pi / 2.0)
  for _ in 0..6 {
    savanna.turn_wind(angle, 0.4)
    choices.append(run_for(edit savanna, 1))
  }

  expect choices.size > 60
    and choices.count(made => made.course == :upwind) * 100 > choices.size * 60
}

test "after the first trees have died, there's still a woodland and everyone is still eating" {
  set_time_limit(120s)
  var savanna = Savanna.new(1)
  _ = run_for(edit savanna, 31)
  before = savanna.herd.map(giraffe => giraffe.swallowed)
  _ = run_for(edit savanna, 2)
  expect savanna.woodland.fallen > 0 and savanna.woodland.trees.size >= wild_trees - 2
  for k, giraffe in savanna.herd { expect giraffe.swallowed > before[k] + 30 }
}

test "a grove is three trees, until the plain is full" {
  var savanna = Savanna.new(1)
  expect savanna.plant_grove(Spot { x: -2900, y: 3900 }) == 3
  for _ in 0..50 { _ = savanna.plant_grove(savanna.somewhere()) }
  expect savanna.woodland.trees.size == woodland.most_trees
  expect savanna.plant_grove(Spot { x: 0, y: 0 }) == 0
}

type Meddling = turn(i8) | tickle(u8) | plant(i8, u8) | call(Kin, u8) | wait

fn meddle(edit savanna: Savanna, meddling: Meddling) {
  trees = savanna.woodland.trees.map(tree => tree.place)
  match meddling {
    :turn(angle) => savanna.turn_wind(F64(angle), F64(angle) / 50.0)
    :tickle(number) => savanna.tickle(trees[Int(number) % trees.size])
    :plant(x, y) => _ = savanna.plant_grove(Spot { x: Int(x) * 30, y: Int(y) * 17 })
    :call(kin, number) => _ = savanna.call(kin, trees[Int(number) % trees.size])
    :wait => {}
  }
}

fn watch(edit savanna: Savanna, seconds: Int) {
  for _ in 0..seconds * ticks_per_second {
    before = copy savanna
    savanna.tick()
    expect_lawful_tick(before, savanna)
    berths = savanna.herd.filter_map(giraffe => giraffe.berth())
    expect Set.of(berths).size == berths.size
  }
}

test "the rules hold however the viewer meddles" (seed: u32, meddlings: [Meddling; 4]) {
  set_time_limit(120s)
  var savanna = Savanna.new(seed)
  for meddling in meddlings {
    meddle(edit savanna, meddling)
    watch(edit savanna, 6)
  }
}

test "the rules hold while the first trees die, and wild seedlings come up and are browsed" {
  set_time_limit(5m)
  seed: u32 = each(1, 2, 3)
  var savanna = Savanna.new(seed), rng = random.new(seed), planted = 0
  for turn in 0..64 {
    // The viewer plants only at first, and then leaves room for the wild seedlings.
    if turn < 4 { planted += savanna.plant_grove(savanna.somewhere()) }
    meddle(edit savanna, :tickle(u8(rng.below(256))))
    if turn % 8 == 0 { meddle(edit savanna, :turn(i8(rng.between(-60, 60)))) }
    watch(edit savanna, 33)
  }

  trees = savanna.woodland.trees
  expect planted > 0 and trees.all(tree => tree.age < 20 * 60 * ticks_per_second)
  expect trees.count(tree => tree.crown.twigs.any(twig => twig.nips > 0)) >= 10
}

// These figures were read off the program, to catch a change that isn't meant to alter them.
test "left alone, the savanna goes on as it always has" {
  set_time_limit(120s)
  var savanna = Savanna.new(1)
  choices = run_for(edit savanna, 35)
  woodland = savanna.woodland
  expect (choices.size, woodland.sprouted, woodland.fallen, woodland.air.puffs.last()?.number)
    == (412, 40003, 10268, 16612)
  expect savanna.herd.map(giraffe => giraffe.swallowed) == [3330, 3135, 3091, 3030, 2742, 2677]
  expect woodland.trees.sum(tree => tree.bitterness + tree.wariness) == 10629
}
