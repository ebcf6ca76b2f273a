const here = Spot { x: 0, y: 0 }
const there = Spot { x: 900, y: 0 }
const yonder = Spot { x: 1800, y: 0 }

fn remembering(meals: List<Meal>) -> Appetite { Appetite { meals } }

test "a giraffe stays for a mouthful that equals its average, and leaves at one just below" {
  var appetite = remembering([
    Meal { tree: there, food: 3000, ticks: 100 },
    Meal { tree: yonder, food: 1000, ticks: 300 },
  ])
  expect appetite.standard(here) == 100
  expect appetite.swallow(here, 100)
  expect not appetite.swallow(here, 99)
}

test "an earlier feast at the same tree doesn't count as elsewhere" {
  appetite = remembering([
    Meal { tree: here, food: 9000, ticks: 100 },
    Meal { tree: there, food: 500, ticks: 100 },
  ])
  expect appetite.standard(here) == 50 and appetite.standard(there) == 900
}

fn visit(edit appetite: Appetite, tree: Spot, food: Size, ticks: Int) {
  for _ in 0..ticks { appetite.tick() }
  expect appetite.swallow(tree, food) and not appetite.swallow(tree, 0)
}

test "long walks make a giraffe less fussy, and old meals are forgotten" {
  var appetite = Appetite()
  expect appetite.standard(here) == 153
  for tree in [there, yonder, there, yonder, there] { visit(edit appetite, tree, 600, 300) }
  expect appetite.standard(here) == 20
}

test "visits in a row to one tree are one meal, with all of their food and time" {
  var appetite = Appetite()
  for tree in [here, there, here, yonder] { visit(edit appetite, tree, 600, 300) }
  earlier = copy appetite.meals[..4]
  for _ in 0..9 { visit(edit appetite, yonder, 700, 20) }
  expect appetite.meals == earlier + [Meal { tree: yonder, food: 6900, ticks: 480 }]
}

expect not beyond_the_plain.is_on_plain()
