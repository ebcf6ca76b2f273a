const here = Spot { x: 0, y: 0 }
const there = Spot { x: 900, y: 0 }

fn remembering(meals: List<Meal>) -> Appetite { Appetite { meals } }

test "a giraffe stays for a mouthful that equals its average, and leaves at one just below" {
  var appetite = remembering([
    Meal { tree: there, food: 3000, ticks: 100 },
    Meal { tree: there, food: 1000, ticks: 300 },
  ])
  expect appetite.standard(here) == 100
  expect appetite.swallow(here, 100)
  expect not appetite.swallow(here, 99)
}

test "an earlier feast at the same tree doesn't count as elsewhere" {
  appetite = remembering([
    Meal { tree: here, food: 9000, ticks: 100 },
    Meal { tree: there, food: 500, ticks: 100 },
  ])
  expect appetite.standard(here) == 50 and appetite.standard(there) == 900
}

test "long walks make a giraffe less fussy, and old meals are forgotten" {
  var appetite = Appetite()
  expect appetite.standard(here) == 153
  for _ in 0..meals_remembered {
    for _ in 0..300 { appetite.tick() }
    expect appetite.swallow(there, 600) and not appetite.swallow(there, 0)
  }

  expect appetite.standard(here) == 20
}
