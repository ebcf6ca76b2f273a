import test_tabs { css, wait }
import ./helpers/playing { laptop_world_at, opening_line, press_keys }
import ./helpers/tabs { open_savanna }
import ./helpers/twin { twin_after }
import ./rules/choice { Course }
import ./rules/helpers { tick_at }
import ./rules/kin { Berth }
import ./rules/plain { Spot }
import ./rules/woodland { Obstacle }
import ./steady { Words }
import ./world { World }

const mothering = Choice {
  kin: :zuri,
  berth: Berth { tree: Spot { x: 0, y: 0 }, side: :west },
  course: :downwind,
  companion: :pip,
  is_together: true,
}

expect of_choice(mothering, [300, 200, 90])
  == "After 3 mouthfuls, Zuri finds the pickings poor. She turns from the wind to stay near Pip."

expect of_choice(Choice { ..mothering, kin: :mosi, course: :upwind, is_together: false }, [300, 0])
  == "Mosi can reach no more leaves. He walks into the wind without Pip."

expect of_choice(Choice { ..mothering, course: :called, is_together: false }, [90])
  == "One poor taste is enough for Zuri. She sets out to answer your call."

expect of_call(Giraffe.new(:nia, mothering.berth.tree), :no_leaves)
  == "Nia can see no leaves at her height on this tree."

test "no line is longer than the one that the page keeps room for" {
  var lines: List<Text> = [
    Story().line, tickled, tickled_too_late, diary_opened, sender_has_gone, diary_has_gone,
    wind_turned, of_wind(0.4, 0.6), of_planting(:planted(1)), of_planting(:planted(3)),
  ]
  lines.extend(Obstacle.all.map(obstacle => Text(of_planting(:refused(obstacle)))))
  for kin in Kin.all {
    lines.extend([introduction(kin), of_lapsed_call(kin)])
    for answer in [Answer.coming(:west), :too_young, :dead, :on_its_way, :no_leaves, :no_room] {
      lines.push(of_call(Giraffe.new(kin, mothering.berth.tree), answer))
    }

    for course in Course.all {
      for is_together in [false, true] {
        made = Choice { ..mothering, kin, course, companion: :amani, is_together }
        for count in [0, 1, 999] { lines.push(of_choice(made, List.filled(count, Size(90)))) }
      }
    }
  }

  expect lines.map(line => line.char_count()).max() == Words.story.longest.char_count()
}

test "the story opens with the idea, and goes on to what the giraffes decide" with test_tabs {
  set_time_limit(12m)
  tab = open_savanna()
  tab.set_gpu_drawing(false)
  expect tab.has_text(css(".story"), "so the giraffes walk into the wind")
  wait(25s)
  line = twin_after(25.5s).story.line
  expect tab.texts(css(".story")) == [line] and Kin.all.any(kin => line.contains(kin.title))

  tab.click("Tickle a tree")
  wait(200ms)
  expect tab.has_text(css(".story"), "The tree giggles")
  for _ in 0..20 { tab.click("Plant a grove") }
  wait(200ms)
  expect tab.is_visible("The plain has all the trees that it can hold.")
}

fn line_at(edit world: World, second: Int) -> Text {
  while world.savanna.ticks < tick_at(second) { world.step(1.0 / 60.0) }
  world.story.line
}

test "left alone, the story waits to be read, and then tells of whoever chooses next" {
  var world = laptop_world_at(0)
  expect line_at(edit world, 9) == opening_line
  expect line_at(edit world, 12)
    == "After 9 mouthfuls, Pip finds the pickings poor. He walks into the wind without Zuri."
  expect line_at(edit world, 50)
    == "After 18 mouthfuls, Amani finds the pickings poor. She finds nothing good upwind, and circles back."
}

test "while a giraffe is followed, the story is about it alone" {
  var world = laptop_world_at(each(0, 1, 2))
  press_keys(edit world, "g")
  for second in [10, 30] {
    expect line_at(edit world, second)
      == "After 17 mouthfuls, Mosi finds the pickings poor. He walks into the wind, and keeps near Jabu."
  }

  expect line_at(edit world, 50)
    == "After 10 mouthfuls, Mosi finds the pickings poor. He walks into the wind without Amani."
}
