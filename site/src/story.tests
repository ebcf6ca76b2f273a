import ./rules/kin { Berth }
import ./rules/plain { Spot }

const mothering = Choice {
  kin: :zuri,
  berth: Berth { tree: Spot { x: 0, y: 0 }, side: :west },
  course: :downwind,
  companion: :pip,
  is_together: true,
}

expect of_choice(mothering, [300, 200, 90])
  == "After 3 mouthfuls, Zuri finds the pickings poor. She turns from the wind to stay near Pip."

expect of_choice(Choice { ..mothering, kin: :mosi, course: :upwind, is_together: false }, [300, 0])
  == "Mosi can reach no more leaves. He walks into the wind without Pip."

expect of_choice(Choice { ..mothering, course: :called, is_together: false }, [90])
  == "One poor taste is enough for Zuri. She sets out to answer your call."

expect of_call(Giraffe.new(:nia, mothering.berth.tree), :no_leaves)
  == "Nia can see no leaves at her height on this tree."
