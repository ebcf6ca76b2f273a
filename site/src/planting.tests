import shading { vec2 }
import test_tabs { css, wait }
import ./helpers/looking { color_in_picture }
import ./helpers/playing { aim_at, laptop_world_at, press_keys }
import ./helpers/tabs { click_pixel, open_savanna, open_without_drawing, pass_time, pixel_of }
import ./picture/stage { ground_of }
import ./world { World }

test "P fills the plain in five presses, and the story says when there's little room or none" {
  var world = laptop_world_at(each(0, 1, 2))
  grove = "A grove springs up, sweet and unsuspecting."
  one_tree = "One tree springs up, which is all that there's room for."
  full = "The plain has all the trees that it can hold."
  for told in [(18, grove), (21, grove), (22, one_tree), (25, grove), (26, one_tree), (26, full)] {
    press_keys(edit world, "p")
    expect world.savanna.woodland.trees.size == told.0 and world.story.line == told.1
  }
}

test "a tap on open grass beyond the plain isn't told that there's no room" {
  var world = World.new(1)
  world.camera.resize(2.1)
  world.grant(:tap(vec2(0.03, 0.5)))
  expect world.story.line == "Acacias won't grow this far out. Try nearer the middle of the plain."
}

test "a tap on the grass plants trees near it, or is told the true reason why not" (
  x: u8,
  y: u8,
  earlier_groves: u8,
) {
  set_time_limit(120s)
  var world = World.new(1)
  world.camera.resize(each(0.5, 2.1))
  for _ in 0..earlier_groves % 6 { world.grant(:plant_a_grove) }
  at = vec2(F32(x) / 255, 0.3 + F32(y) / 365)
  :grass(place) = world.sight().target_at(world.camera.to_picture(at)) else return
  before = world.savanna.woodland.trees.map(tree => tree.place)
  world.grant(:tap(at))
  planted = world.savanna.woodland.trees[before.size..]
  expect planted.all(tree => tree.place.distance_to(place) < 1200)
  expect world.story.line.contains(
    if planted.size > 0 {
      "springs up"
    } else if before.size == 26 {
      "all the trees that it can hold"
    } else if before.any(tree => tree.distance_to(place) <= 620) and place.is_on_plain() {
      "no room"
    } else {
      expect not place.is_on_plain()
      "this far out"
    }
  )
}

test "the keys alone can plant wherever there's room" (x: i8, y: u8) {
  set_time_limit(120s)
  var world = World.new(1)
  place = Spot { x: Int(x) * 14, y: 200 + Int(y) * 14 }
  aim_at(edit world, place, 0)

  // A press moves the view by a tenth of the window, so the aim is good to half of that.
  middle = world.camera.to_picture(vec2(0.5, 0.5))
  off = (stage.project(ground_of(place)) - middle) / world.camera.view().size
  expect max(off.x.abs(), off.y.abs()) < 0.0501

  aimed = stage.spot_of(stage.ground_under(middle))
  if world.savanna.woodland.trees.any(tree => tree.place.is_within(620, aimed)) { return }
  press_keys(edit world, "p")
  expect world.savanna.woodland.trees[15].place == aimed
}

test "a tap on the grass plants a tree there" with test_tabs {
  set_time_limit(12m)
  tab = open_savanna()
  trunk = stage.project(vec2(-7, 0.5), height: 0.5)
  expect color_in_picture(tab, trunk).g > 150
  click_pixel(tab, pixel_of(stage.project(vec2(-7, 0.5))))
  pass_time(tab, 6s)
  expect tab.has_text(css(".story"), "springs up")
  expect color_in_picture(tab, trunk).g < 110
}

test "a right click is left to the browser, and plants nothing" with test_tabs {
  set_time_limit(12m)
  tab = open_without_drawing()
  tab.point_at(css("canvas"), 230.0, 330.0)
  tab.right_click(css("canvas"))
  wait(300ms)
  expect tab.has_text(css(".story"), "so the giraffes walk into the wind")

  tab.pointer_down()
  tab.pointer_up()
  wait(300ms)
  expect tab.has_text(css(".story"), "springs up")
}
