import ./rules/savanna { Savanna }

test "the card says that a giraffe is staying just when its last bar is up to the line" {
  var savanna = Savanna.new(1), verdicts = Set<Text>()
  for _ in 0..6000 {
    savanna.tick()
    for giraffe in savanna.herd {
      thoughts = Thoughts.of(giraffe, savanna.woodland.gone)
      verdicts.add(thoughts.verdict)
      last = thoughts.mouthfuls.last() else continue
      expect thoughts.verdict.ends_with("Staying.") == (last >= thoughts.standard)
    }
  }

  expect verdicts.size == 5
}
