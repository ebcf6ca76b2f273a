fn leafy_twig() -> Twig {
  var twig = Twig.new(400, -240)
  for _ in 0..10 { _ = twig.sprout() }
  twig
}

test "a full twig gives two mouthfuls, and then nothing" {
  var twig = leafy_twig()
  expect [twig.bite(), twig.bite(), twig.bite()] == [3, 3, 0]
  expect twig.offset() == -144
}

test "a twig that's browsed again and again ends up short, but still feeds a giraffe" {
  var twig = leafy_twig()
  for _ in 0..20 {
    _ = twig.bite()
    for _ in 0..10 { _ = twig.sprout() }
  }

  expect twig.offset() == -48 and twig.leaves() == leaves_per_bite
}

test "no leaf's number is eaten twice, or before it has sprouted" (bites: List<Bool>) {
  var twig = leafy_twig(), swallowed = Set<Int>()
  for is_bite in bites {
    first = twig.eaten
    taken = if is_bite { twig.bite() } else { 0 }
    if not is_bite { _ = twig.sprout() }
    for number in first..first + taken {
      expect number < twig.sprouted and not swallowed.has(number)
      swallowed.add(number)
    }
  }
}
