// Whether the controls and a giraffe's card fit the window.
import test_tabs { BoundingBox, css, wait }
import ./helpers/boxes { expect_to_fit }
import ./helpers/tabs { open_savanna, open_without_drawing }
import ./helpers/twin { follow_in_both, is_under, resize_both, twin_after }
import ./rules/kin { Kin }
import ./vane { eighth_turn }

with test_tabs

test "on a phone, the controls fit and don't cover each other" {
  set_time_limit(12m)
  tab = open_savanna()
  tab.set_gpu_drawing(false)
  tab.resize(360, 700)
  tab.press("g")
  wait(300ms)
  boxes = [".thoughts", ".story", ".vane", ".tools"].map(name => tab.bounding_box(css(name)))
  expect_to_fit(boxes, BoundingBox { x: 0.0, y: 0.0, width: 360.0, height: 700.0 })
}

test "the wind's longest name fits its box in a small window" {
  set_time_limit(12m)
  tab = open_without_drawing()
  for _ in 0..3 { tab.press("left") }
  wait(2s)
  expect tab.is_visible("Wind from the southeast")
  (name, box) = (tab.bounding_box(css(".vane p")), tab.bounding_box(css(".vane")))
  expect box.x + 4.0 <= name.x and name.x + name.width <= box.x + box.width - 4.0
}

test "on a small phone, the card doesn't hide the followed giraffe's head" {
  set_time_limit(12m)
  tab = open_without_drawing()
  var world = twin_after(500ms)
  resize_both(tab, edit world, 568, 320)
  for figure in 0..Kin.all.size {
    follow_in_both(tab, edit world)
    pose = world.figures[figure].pose(0)
    expect not is_under(tab, ".thoughts", world, pose.to_picture(pose.poll))
  }
}

// What a browser leaves to the page on phones, upright and sideways, and on small laptops.
const windows: [(Int, Int); _] = [
  (320, 568), (375, 553), (390, 664), (568, 320), (640, 400), (667, 331), (844, 390), (800, 600),
  (1280, 620),
]

test "in any window, the controls fit, hold their words and leave a followed giraffe in sight" {
  set_time_limit(20m)
  tab = open_without_drawing()
  var world = twin_after(500ms)
  for (wide, high) in windows {
    resize_both(tab, edit world, wide, high)
    for figure in 0..Kin.all.size {
      // The wind goes round the compass meanwhile.
      tab.press("left")
      world.grant(:turn_wind(eighth_turn))
      follow_in_both(tab, edit world)
      boxes = [".thoughts", ".story", ".vane", ".tools"].map(name => tab.bounding_box(css(name)))
      expect_to_fit(boxes, BoundingBox { x: 0.0, y: 0.0, width: F64(wide), height: F64(high) })
      expect tab.bounding_box(css(".vane p")).width + 8.0 <= boxes[2].width
      pose = world.figures[figure].pose(0)
      for at in [pose.lips(), pose.to_picture(pose.poll)] {
        expect world.camera.shows(at) and not is_under(tab, ".thoughts", world, at)
      }
    }
  }
}
