import shading { vec2 }
import test_tabs { BoundingBox, css, open_tab, wait }
import ./helpers/boxes { expect_to_fit }
import ./helpers/looking {
  color_after_spread, color_at, color_in_picture, is_bark, is_giraffe_orange,
}
import ./helpers/playing { on_tree }
import ./helpers/tabs {
  click_pixel, open_savanna, open_without_drawing, pass_time, pixel_of, spread_fingers,
}
import ./helpers/twin { follow_in_both, is_under, resize_both, twin_after }
import ./picture/stage
import ./rules/helpers { death_second, old_tree, tick_at, tree_at }
import ./rules/kin { Kin }
import ./vane { eighth_turn }

with test_tabs

test "there's a blue sky over a green plain, even after the GPU has been lost" {
  set_time_limit(12m)
  tab = open_savanna()
  for _ in 0..2 {
    (sky, grass) = (color_at(tab, 400.0, 4.0), color_at(tab, 10.0, 260.0))
    expect sky.b > sky.r + 50 and grass.g > grass.b + 20
    tab.lose_gpu(missing_for: 1s)
    pass_time(tab, 5s)
  }
}

test "a browser without WebGPU is told so" {
  expect open_tab("/").is_visible("This page needs WebGPU.")
}

test "a tap on the grass plants a tree there" {
  set_time_limit(12m)
  tab = open_savanna()
  trunk = stage.project(vec2(-7, 0.5), height: 0.5)
  expect color_in_picture(tab, trunk).g > 150
  click_pixel(tab, pixel_of(stage.project(vec2(-7, 0.5))))
  pass_time(tab, 6s)
  expect tab.has_text(css(".story"), "springs up")
  expect color_in_picture(tab, trunk).g < 110
}

test "a right click is left to the browser, and plants nothing" {
  set_time_limit(12m)
  tab = open_without_drawing()
  tab.point_at(css("canvas"), 230.0, 330.0)
  tab.right_click(css("canvas"))
  wait(300ms)
  expect tab.has_text(css(".story"), "so the giraffes walk into the wind")

  tab.pointer_down()
  tab.pointer_up()
  wait(300ms)
  expect tab.has_text(css(".story"), "springs up")
}

test "the buttons and the keys turn the wind" {
  set_time_limit(12m)
  tab = open_savanna()
  tab.set_gpu_drawing(false)
  expect tab.is_visible("Wind from the west")
  tab.click("Turn the wind left")
  wait(2s)
  expect tab.is_visible("Wind from the southwest")
  expect tab.attribute(css(".vane > svg path"), "transform") == "rotate(-48)"
  for _ in 0..3 { tab.press("right") }
  wait(2s)
  expect tab.is_visible("Wind from the north")
}

test "the keys change how hard the wind blows, and look closer" {
  set_time_limit(12m)
  tab = open_without_drawing()
  expect not tab.is_visible(css(".keys"))
  tab.press("tab")
  expect tab.is_visible(css(".keys"))
  tab.press("up")
  wait(200ms)
  expect tab.has_text(css(".story"), "The wind freshens")
  tab.press("down")
  wait(200ms)
  expect tab.has_text(css(".story"), "The wind drops")

  for key in ["+", "=", "shift+left"] {
    expect tab.is_disabled("See the whole plain")
    tab.press(key)
    wait(200ms)
    expect tab.is_enabled("See the whole plain") and tab.is_visible("Wind from the west")
    tab.press("-")
    wait(200ms)
  }
}

test "a tapped giraffe is followed close up, and its card shows its meal" {
  set_time_limit(12m)
  tab = open_savanna()
  click_pixel(tab, pixel_of(twin_after(500ms).figures[0].pose(0).to_picture(vec2(0, 0.52))))
  pass_time(tab, 3s)
  mosi = twin_after(3.5s).savanna.herd[0]
  expect tab.texts(css("aside h2")) == ["Mosi"]
  expect tab.is_visible("5.8 m tall, {mosi.swallowed} leaves eaten")
  expect tab.count(css("aside rect")) == mosi.appetite.mouthfuls.size > 0
  expect List.filled_by(9, k => color_at(tab, 312.0 + F64(k) * 3.0, 215.0)).count(is_giraffe_orange)
    >= 6

  tab.set_gpu_drawing(false)
  tab.click("Follow a giraffe")
  wait(200ms)
  expect tab.texts(css("aside h2")) == ["Zuri"] and tab.is_enabled("See the whole plain")
  tab.press("escape")
  wait(200ms)
  expect tab.count(css("aside")) == 0 and tab.is_disabled("See the whole plain")
}

test "the story opens with the idea, and goes on to what the giraffes decide" {
  set_time_limit(12m)
  tab = open_savanna()
  tab.set_gpu_drawing(false)
  expect tab.has_text(css(".story"), "so the giraffes walk into the wind")
  wait(25s)
  line = twin_after(25.5s).story.line
  expect tab.texts(css(".story")) == [line] and Kin.all.any(kin => line.contains(kin.title))

  tab.click("Tickle a tree")
  wait(200ms)
  expect tab.has_text(css(".story"), "The tree giggles")
  for _ in 0..20 { tab.click("Plant a grove") }
  wait(200ms)
  expect tab.is_visible("The plain has all the trees that it can hold.")
}

test "on a phone, the controls fit and don't cover each other" {
  set_time_limit(12m)
  tab = open_savanna()
  tab.set_gpu_drawing(false)
  tab.resize(360, 700)
  tab.press("g")
  wait(300ms)
  boxes = [".thoughts", ".story", ".vane", ".tools"].map(name => tab.bounding_box(css(name)))
  expect_to_fit(boxes, BoundingBox { x: 0.0, y: 0.0, width: 360.0, height: 700.0 })
}

test "the wind's longest name fits its box in a small window" {
  set_time_limit(12m)
  tab = open_without_drawing()
  for _ in 0..3 { tab.press("left") }
  wait(2s)
  expect tab.is_visible("Wind from the southeast")
  (name, box) = (tab.bounding_box(css(".vane p")), tab.bounding_box(css(".vane")))
  expect box.x + 4.0 <= name.x and name.x + name.width <= box.x + box.width - 4.0
}

test "on a small phone, the card doesn't hide the followed giraffe's head" {
  set_time_limit(12m)
  tab = open_without_drawing()
  var world = twin_after(500ms)
  resize_both(tab, edit world, 568, 320)
  for figure in 0..Kin.all.size {
    follow_in_both(tab, edit world)
    pose = world.figures[figure].pose(0)
    expect not is_under(tab, ".thoughts", world, pose.to_picture(pose.poll))
  }
}

// What a browser leaves to the page on phones, upright and sideways, and on small laptops.
const windows: [(Int, Int); _] = [
  (320, 568), (375, 553), (390, 664), (568, 320), (640, 400), (667, 331), (844, 390), (800, 600),
  (1280, 620),
]

test "in any window, the controls fit, hold their words and leave a followed giraffe in sight" {
  set_time_limit(20m)
  tab = open_without_drawing()
  var world = twin_after(500ms)
  for (wide, high) in windows {
    resize_both(tab, edit world, wide, high)
    for figure in 0..Kin.all.size {
      // The wind goes round the compass meanwhile.
      tab.press("left")
      world.grant(:turn_wind(eighth_turn))
      follow_in_both(tab, edit world)
      boxes = [".thoughts", ".story", ".vane", ".tools"].map(name => tab.bounding_box(css(name)))
      expect_to_fit(boxes, BoundingBox { x: 0.0, y: 0.0, width: F64(wide), height: F64(high) })
      expect tab.bounding_box(css(".vane p")).width + 8.0 <= boxes[2].width
      pose = world.figures[figure].pose(0)
      for at in [pose.lips(), pose.to_picture(pose.poll)] {
        expect world.camera.shows(at) and not is_under(tab, ".thoughts", world, at)
      }
    }
  }
}

test "the wheel zooms in, and night falls" {
  set_time_limit(12m)
  tab = open_savanna()
  tab.point_at(css("canvas"), 320.0, 250.0)
  tab.set_gpu_drawing(false)
  for _ in 0..6 { tab.scroll_by(css("canvas"), 0.0, -120.0) }
  pass_time(tab, 200ms)
  expect color_at(tab, 400.0, 4.0).b < 190 and tab.is_enabled("See the whole plain")

  tab.click("See the whole plain")
  tab.click("Hurry time along")
  tab.set_frame_rate(5)
  pass_time(tab, 29s)
  sky = color_at(tab, 500.0, 4.0)
  expect sky.r < 60 and sky.b > sky.r + 25
}

test "a pinch zooms around the fingers, and neither taps nor turns the wind" {
  set_time_limit(12m)
  (tab, world) = (open_savanna(), twin_after(500ms))
  trunks = [6, 7].map(k => on_tree(world.savanna.woodland.trees[k], 0, 0.4))
  expect not trunks.any(at => is_bark(color_after_spread(tab, 350.0, 250.0, at)))

  // One finger lifts first, and the other slides on.
  tab.set_gpu_drawing(false)
  spread_fingers(tab, 350.0, 250.0)
  tab.finger_up()
  tab.finger_move(css("canvas"), 300.0, 250.0, finger: 2)
  tab.finger_up(finger: 2)
  pass_time(tab, 1s)
  expect trunks.all(at => is_bark(color_after_spread(tab, 350.0, 250.0, at)))
  expect tab.is_enabled("See the whole plain")

  // Fingers that meet zoom all the way out, and no farther.
  tab.set_gpu_drawing(false)
  spread_fingers(tab, 350.0, 250.0)
  for finger in 1..=2 { tab.finger_move(css("canvas"), 350.0, 250.0, finger: finger) }
  for finger in 1..=2 { tab.finger_up(finger: finger) }
  pass_time(tab, 1s)
  expect trunks.all(at => is_bark(color_in_picture(tab, at)))
  expect tab.texts(css(".story")) == [world.story.line] and tab.is_visible("Wind from the west")
}

test "a second finger that only brushes the screen doesn't blow the wind from where it touched" {
  set_time_limit(12m)
  tab = open_savanna()
  tab.set_gpu_drawing(false)
  tab.finger_down(css("canvas"), 200.0, 250.0)
  tab.finger_down(css("canvas"), 500.0, 250.0, finger: 2)
  tab.finger_up(finger: 2)
  tab.finger_move(css("canvas"), 300.0, 250.0)
  tab.finger_up()
  wait(2s)
  expect tab.is_visible("Wind from the west")

  // The next stroke counts as usual.
  tab.finger_down(css("canvas"), 300.0, 250.0)
  tab.finger_move(css("canvas"), 200.0, 250.0)
  tab.finger_up()
  wait(2s)
  expect tab.is_visible("Wind from the east")
}

test "a tap on a dead tree is told that it has nothing more to say" {
  set_time_limit(12m)
  tab = open_without_drawing()
  dead = tree_at(twin_after(500ms).savanna, old_tree)
  expect dead.lifespan == tick_at(death_second)

  // In a hurry, this comes to 14 minutes and 44 seconds.
  tab.press("h")
  tab.set_frame_rate(5)
  wait(147.2s)
  tab.press("h")
  click_pixel(tab, pixel_of(on_tree(dead, 0, 0.5)))
  wait(400ms)
  expect tab.texts(css(".story")) == ["That old tree has died, and has nothing more to say."]
}
