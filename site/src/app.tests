import test_tabs { css, open_tab, wait }
import ./helpers/looking { color_at }
import ./helpers/playing { on_tree }
import ./helpers/tabs { click_pixel, open_savanna, open_without_drawing, pass_time, pixel_of }
import ./helpers/twin { twin_after }
import ./rules/helpers { death_second, old_tree, tick_at, tree_at }

with test_tabs

test "there's a blue sky over a green plain, even after the GPU has been lost" {
  set_time_limit(12m)
  tab = open_savanna()
  for _ in 0..2 {
    (sky, grass) = (color_at(tab, 400.0, 4.0), color_at(tab, 10.0, 260.0))
    expect sky.b > sky.r + 50 and grass.g > grass.b + 20
    tab.lose_gpu(missing_for: 1s)
    pass_time(tab, 5s)
  }
}

test "a browser without WebGPU is told so" {
  expect open_tab("/").is_visible("This page needs WebGPU.")
}

test "a tap on a dead tree is told that it has nothing more to say" {
  set_time_limit(12m)
  tab = open_without_drawing()
  dead = tree_at(twin_after(500ms).savanna, old_tree)
  expect dead.lifespan == tick_at(death_second)

  // In a hurry, this comes to 14 minutes and 44 seconds.
  tab.press("h")
  tab.set_frame_rate(5)
  wait(147.2s)
  tab.press("h")
  click_pixel(tab, pixel_of(on_tree(dead, 0, 0.5)))
  wait(400ms)
  expect tab.texts(css(".story")) == ["That old tree has died, and has nothing more to say."]
}
