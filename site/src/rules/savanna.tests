// Runs for some minutes, and returns the choices that were made.
fn run_for(edit savanna: Savanna, minutes: Int) -> List<Choice> {
  var choices = List<Choice>()
  for _ in 0..minutes * 60 * ticks_per_second {
    savanna.tick()
    choices.extend(savanna.choices)
  }

  choices
}

test "the herd mostly works upwind, whichever way that is" {
  var savanna = Savanna.new(1), choices = List<Choice>()
  angle = each(0.0, pi, pi / 2.0)
  for _ in 0..6 {
    savanna.turn_wind(angle, 0.4)
    choices.append(run_for(edit savanna, 1))
  }

  expect choices.size > 60
    and choices.count(made => made.course == :upwind) * 100 > choices.size * 60
}

test "after the first trees have died, there's still a woodland and everyone is still eating" {
  set_time_limit(120s)
  var savanna = Savanna.new(1)
  _ = run_for(edit savanna, 31)
  before = savanna.herd.map(giraffe => giraffe.swallowed)
  _ = run_for(edit savanna, 2)
  expect savanna.woodland.fallen > 0 and savanna.woodland.trees.size >= wild_trees - 2
  for k, giraffe in savanna.herd { expect giraffe.swallowed > before[k] + 30 }
}

test "a grove is three trees, until the plain is full" {
  var savanna = Savanna.new(1)
  expect savanna.plant_grove(Spot { x: -2900, y: 3900 }) == 3
  for _ in 0..50 { _ = savanna.plant_grove(savanna.somewhere()) }
  expect savanna.woodland.trees.size == woodland.most_trees
  expect savanna.plant_grove(Spot { x: 0, y: 0 }) == 0
}

type Meddling = turn(i8) | tickle(u8) | plant(i8, u8) | wait

fn meddle(edit savanna: Savanna, meddling: Meddling) {
  trees = savanna.woodland.trees.map(tree => tree.place)
  match meddling {
    :turn(angle) => savanna.turn_wind(F64(angle), F64(angle) / 50.0)
    :tickle(number) => savanna.tickle(trees[Int(number) % trees.size])
    :plant(x, y) => _ = savanna.plant_grove(Spot { x: Int(x) * 30, y: Int(y) * 17 })
    :wait => {}
  }
}

// The rules of the brief, as someone would check them by watching one tick.
fn expect_lawful_tick(before: Savanna, after: Savanna) {
  for k, giraffe in after.herd {
    was = before.herd[k]
    expect giraffe.place.distance_to(was.place) <= 20
    expect giraffe.berth() is none
      or after.herd.count(other => other.berth() == giraffe.berth()) == 1
    :browsing(berth, _, _) = was.activity else continue
    if giraffe.appetite.mouthfuls.size > was.appetite.mouthfuls.size {
      mouthful = giraffe.appetite.mouthfuls[giraffe.appetite.mouthfuls.size - 1]
      is_poor = mouthful < max(was.appetite.standard(berth.tree), 1)
      expect (giraffe.berth() is none) == is_poor
    } else {
      expect giraffe.berth() == berth
    }
  }

  for k, tree in before.woodland.trees {
    if after.woodland.trees[k].wariness > tree.wariness {
      expect after.woodland.air.puffs.any(
        puff => puff.source != tree.place and puff.place.distance_to(tree.place) <= 445
      )
    }
  }
}

test "the rules hold however the viewer meddles" (meddlings: [Meddling; 4]) {
  set_time_limit(120s)
  var savanna = Savanna.new(1)
  for meddling in meddlings {
    meddle(edit savanna, meddling)
    for _ in 0..60 {
      before = copy savanna
      savanna.tick()
      expect_lawful_tick(before, savanna)
    }
  }
}
