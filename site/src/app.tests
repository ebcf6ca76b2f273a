import shading { vec2 }
import test_tabs { css, open_tab, wait }
import ./helpers/looking { color_at, color_in_picture, is_giraffe_orange }
import ./helpers/playing { on_tree }
import ./helpers/tabs { click_pixel, open_savanna, open_without_drawing, pass_time, pixel_of }
import ./helpers/twin { twin_after }
import ./picture/stage
import ./rules/helpers { death_second, old_tree, tick_at, tree_at }
import ./rules/kin { Kin }

with test_tabs

test "there's a blue sky over a green plain, even after the GPU has been lost" {
  set_time_limit(12m)
  tab = open_savanna()
  for _ in 0..2 {
    (sky, grass) = (color_at(tab, 400.0, 4.0), color_at(tab, 10.0, 260.0))
    expect sky.b > sky.r + 50 and grass.g > grass.b + 20
    tab.lose_gpu(missing_for: 1s)
    pass_time(tab, 5s)
  }
}

test "a browser without WebGPU is told so" {
  expect open_tab("/").is_visible("This page needs WebGPU.")
}

test "a tap on the grass plants a tree there" {
  set_time_limit(12m)
  tab = open_savanna()
  trunk = stage.project(vec2(-7, 0.5), height: 0.5)
  expect color_in_picture(tab, trunk).g > 150
  click_pixel(tab, pixel_of(stage.project(vec2(-7, 0.5))))
  pass_time(tab, 6s)
  expect tab.has_text(css(".story"), "springs up")
  expect color_in_picture(tab, trunk).g < 110
}

test "a right click is left to the browser, and plants nothing" {
  set_time_limit(12m)
  tab = open_without_drawing()
  tab.point_at(css("canvas"), 230.0, 330.0)
  tab.right_click(css("canvas"))
  wait(300ms)
  expect tab.has_text(css(".story"), "so the giraffes walk into the wind")

  tab.pointer_down()
  tab.pointer_up()
  wait(300ms)
  expect tab.has_text(css(".story"), "springs up")
}

test "the keys change how hard the wind blows, and look closer" {
  set_time_limit(12m)
  tab = open_without_drawing()
  expect not tab.is_visible(css(".keys"))
  tab.press("tab")
  expect tab.is_visible(css(".keys"))
  tab.press("up")
  wait(200ms)
  expect tab.has_text(css(".story"), "The wind freshens")
  tab.press("down")
  wait(200ms)
  expect tab.has_text(css(".story"), "The wind drops")

  for key in ["+", "=", "shift+left"] {
    expect tab.is_disabled("See the whole plain")
    tab.press(key)
    wait(200ms)
    expect tab.is_enabled("See the whole plain") and tab.is_visible("Wind from the west")
    tab.press("-")
    wait(200ms)
  }
}

test "a tapped giraffe is followed close up, and its card shows its meal" {
  set_time_limit(12m)
  tab = open_savanna()
  click_pixel(tab, pixel_of(twin_after(500ms).figures[0].pose(0).to_picture(vec2(0, 0.52))))
  pass_time(tab, 3s)
  mosi = twin_after(3.5s).savanna.herd[0]
  expect tab.texts(css("aside h2")) == ["Mosi"]
  expect tab.is_visible("5.8 m tall, {mosi.swallowed} leaves eaten")
  expect tab.count(css("aside rect")) == mosi.appetite.mouthfuls.size > 0
  expect List.filled_by(9, k => color_at(tab, 312.0 + F64(k) * 3.0, 215.0)).count(is_giraffe_orange)
    >= 6

  tab.set_gpu_drawing(false)
  tab.click("Follow a giraffe")
  wait(200ms)
  expect tab.texts(css("aside h2")) == ["Zuri"] and tab.is_enabled("See the whole plain")
  tab.press("escape")
  wait(200ms)
  expect tab.count(css("aside")) == 0 and tab.is_disabled("See the whole plain")
}

test "the story opens with the idea, and goes on to what the giraffes decide" {
  set_time_limit(12m)
  tab = open_savanna()
  tab.set_gpu_drawing(false)
  expect tab.has_text(css(".story"), "so the giraffes walk into the wind")
  wait(25s)
  line = twin_after(25.5s).story.line
  expect tab.texts(css(".story")) == [line] and Kin.all.any(kin => line.contains(kin.title))

  tab.click("Tickle a tree")
  wait(200ms)
  expect tab.has_text(css(".story"), "The tree giggles")
  for _ in 0..20 { tab.click("Plant a grove") }
  wait(200ms)
  expect tab.is_visible("The plain has all the trees that it can hold.")
}

test "a tap on a dead tree is told that it has nothing more to say" {
  set_time_limit(12m)
  tab = open_without_drawing()
  dead = tree_at(twin_after(500ms).savanna, old_tree)
  expect dead.lifespan == tick_at(death_second)

  // In a hurry, this comes to 14 minutes and 44 seconds.
  tab.press("h")
  tab.set_frame_rate(5)
  wait(147.2s)
  tab.press("h")
  click_pixel(tab, pixel_of(on_tree(dead, 0, 0.5)))
  wait(400ms)
  expect tab.texts(css(".story")) == ["That old tree has died, and has nothing more to say."]
}
