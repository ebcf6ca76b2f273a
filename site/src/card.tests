import shading { vec2 }
import test_tabs { css, wait }
import ./helpers/looking { color_at, is_giraffe_orange }
import ./helpers/tabs {
  click_pixel, open_savanna, open_without_drawing, pass_time, pixel_of, press_and_wait,
}
import ./helpers/twin { twin_after }
import ./rules/savanna { Savanna }

test "the card says that a giraffe is staying just when its last bar is up to the line" {
  var savanna = Savanna.new(1), verdicts = Set<Text>()
  for _ in 0..6000 {
    savanna.tick()
    for giraffe in savanna.herd {
      thoughts = Thoughts.of(giraffe, savanna.woodland.gone)
      verdicts.add(thoughts.verdict)
      last = thoughts.mouthfuls.last() else continue
      expect thoughts.verdict.ends_with("Staying.") == (last >= thoughts.standard)
    }
  }

  expect verdicts.size == 5
}

test "a tapped giraffe is followed close up, and its card shows its mouthfuls" with test_tabs {
  set_time_limit(12m)
  tab = open_savanna()
  click_pixel(tab, pixel_of(twin_after(500ms).figures[0].pose(0).to_picture(vec2(0, 0.52))))
  pass_time(tab, 3s)
  mosi = twin_after(3.5s).savanna.herd[0]
  expect tab.texts(css("aside h2")) == ["Mosi"]
  expect tab.is_visible("5.8 m tall, {mosi.swallowed} leaves eaten")
  expect tab.count(css("aside rect")) == mosi.appetite.mouthfuls.size > 0
  expect List.filled_by(9, k => color_at(tab, 312.0 + F64(k) * 3.0, 215.0)).count(is_giraffe_orange)
    >= 6

  tab.set_gpu_drawing(false)
  tab.click("Follow a giraffe")
  wait(200ms)
  expect tab.texts(css("aside h2")) == ["Zuri"] and tab.is_enabled("See the whole plain")
  tab.press("escape")
  wait(200ms)
  expect tab.count(css("aside")) == 0 and tab.is_disabled("See the whole plain")
}

test "G goes through the herd and round again, and the card's button closes it" with test_tabs {
  set_time_limit(12m)
  tab = open_without_drawing()
  tab.resize(1280, 720)
  for name in ["Mosi", "Zuri", "Amani", "Jabu", "Nia", "Pip", "Mosi"] {
    press_and_wait(tab, "g")
    expect tab.texts(css("aside h2")) == [name]
  }

  tab.click("Stop following")
  wait(100ms)
  expect tab.count(css("aside")) == 0 and tab.is_disabled("See the whole plain")
}
