import test_tabs { css, open_tab, wait }
import ./helpers/looking { color_at }
import ./helpers/playing { opening_line }
import ./helpers/tabs { eaters_shown, open_savanna, open_without_drawing, pass_time }

with test_tabs

test "there's a blue sky over a green plain, even after the GPU has been lost" {
  set_time_limit(12m)
  tab = open_savanna()
  for _ in 0..2 {
    (sky, grass) = (color_at(tab, 400.0, 4.0), color_at(tab, 10.0, 260.0))
    expect sky.b > sky.r + 50 and grass.g > grass.b + 20
    tab.lose_gpu(missing_for: 1s)
    pass_time(tab, 5s)
  }
}

test "a browser without WebGPU is told so" {
  expect open_tab("/").is_visible("This page needs WebGPU.")
}

test "README.md's first visit goes as it says, for a quick reader or a slow one" {
  set_time_limit(12m)
  (tab, pause) = (open_without_drawing(), each(2s, 15s))
  tab.resize(1280, 720)
  tab.set_frame_rate(4)
  expect tab.texts(css(".story")) == [opening_line]
  for (key, words) in [("t", "The tree giggles"), ("left", "The wind swings"), ("g", "Old Mosi")] {
    wait(pause)
    tab.press(key)
    wait(250ms)
    expect tab.has_text(css(".story"), words)
  }

  expect tab.texts(css("aside h2")) == ["Mosi"] and not tab.is_visible("Wind from the west")
  wait(pause)
  tab.press("r")
  wait(pause)
  expect tab.texts(css("aside h2")) == ["A tree's diary"] and eaters_shown(tab) != ""
  tab.click("Call Pip")
  wait(250ms)
  expect tab.has_text(css(".story"), "Pip")
  for key in ["escape", "h"] { tab.press(key) }
  wait(250ms)
  expect tab.count(css("aside")) == 0
    and tab.attribute("Hurry time along", "aria-pressed") == "true"
}
