// What the camera does when the viewer zooms or moves the view, and when they leave it alone.
import shading { Vec2, vec2 }
import test_tabs { css }
import ./helpers/looking { color_after_spread, color_at, color_in_picture, is_bark }
import ./helpers/playing { on_tree }
import ./helpers/tabs { open_savanna, pass_time, spread_fingers }
import ./helpers/twin { twin_after }
import ./picture/stage
import ./touch { Wish }
import ./world { World }

test "a narrow window keeps the herd in view" {
  var world = World.new(1)
  world.camera.resize(0.5)
  for _ in 0..12 {
    for _ in 0..100 { world.step(0.1) }
    view = world.camera.view()
    expect world.figures.any(
      figure => 0 < stage.project(figure.ground).x - view.top_left.x < view.size.x
    )
  }
}

test "scrolling all the way out from a followed giraffe doesn't zoom back in" {
  var world = World.new(1)
  world.grant(:follow_the_next)
  for _ in 0..30 { world.step(0.1) }
  for _ in 0..10 { world.grant(:steer(vec2(0.5, 0.5), Vec2.zero(), 0.8)) }
  for _ in 0..30 { world.step(0.1) }
  expect world.camera.view().size.x.is_near(51, 0.001)
}

test "with nobody followed, scrolling all the way out hands the camera back" {
  var world = World.new(1)
  world.grant(:steer(vec2(0.5, 0.5), Vec2.zero(), 2))
  expect world.camera.is_steered
  world.grant(:steer(vec2(0.5, 0.5), Vec2.zero(), 0.4))
  expect not world.camera.is_steered
}

type Gesture = wheel(scale: u8) | pinch(east: i8, south: i8, scale: u8)

fn steering(gesture: Gesture) -> Wish {
  match gesture {
    :wheel(scale) => :steer(vec2(0.3, 0.6), Vec2.zero(), F32(scale) / 50)
    :pinch(east, south, scale) =>
      :steer(vec2(0.3, 0.6), vec2(F32(east), F32(south)) / 200, F32(scale) / 50)
  }
}

test "the camera stays where the viewer puts it" (gestures: [Gesture; 3], is_following: Bool) {
  set_time_limit(120s)
  var world = World.new(1)
  if is_following { world.grant(:follow_the_next) }
  for gesture in gestures {
    world.grant(steering(gesture))
    put = world.camera.view()
    for _ in 0..3 { world.step(0.1) }
    now = world.camera.view()
    expect (now.top_left - put.top_left).length() + (now.size - put.size).length() < 0.001
  }
}

test "the wheel zooms in, and night falls" with test_tabs {
  set_time_limit(12m)
  tab = open_savanna()
  tab.point_at(css("canvas"), 320.0, 250.0)
  tab.set_gpu_drawing(false)
  for _ in 0..6 { tab.scroll_by(css("canvas"), 0.0, -120.0) }
  pass_time(tab, 200ms)
  expect color_at(tab, 400.0, 4.0).b < 190 and tab.is_enabled("See the whole plain")

  tab.click("See the whole plain")
  tab.click("Hurry time along")
  tab.set_frame_rate(5)
  pass_time(tab, 29s)
  sky = color_at(tab, 500.0, 4.0)
  expect sky.r < 60 and sky.b > sky.r + 25
}

test "a pinch zooms around the fingers, and neither taps nor turns the wind" with test_tabs {
  set_time_limit(12m)
  (tab, world) = (open_savanna(), twin_after(500ms))
  trunks = [6, 7].map(k => on_tree(world.savanna.woodland.trees[k], 0, 0.4))
  expect not trunks.any(at => is_bark(color_after_spread(tab, 350.0, 250.0, at)))

  // One finger lifts first, and the other slides on.
  tab.set_gpu_drawing(false)
  spread_fingers(tab, 350.0, 250.0)
  tab.finger_up()
  tab.finger_move(css("canvas"), 300.0, 250.0, finger: 2)
  tab.finger_up(finger: 2)
  pass_time(tab, 1s)
  expect trunks.all(at => is_bark(color_after_spread(tab, 350.0, 250.0, at)))
  expect tab.is_enabled("See the whole plain")

  // Fingers that meet zoom all the way out, and no farther.
  tab.set_gpu_drawing(false)
  spread_fingers(tab, 350.0, 250.0)
  for finger in 1..=2 { tab.finger_move(css("canvas"), 350.0, 250.0, finger: finger) }
  for finger in 1..=2 { tab.finger_up(finger: finger) }
  pass_time(tab, 1s)
  expect trunks.all(at => is_bark(color_in_picture(tab, at)))
  expect tab.texts(css(".story")) == [world.story.line] and tab.is_visible("Wind from the west")
}
