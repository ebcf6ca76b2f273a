// What a tap on a giraffe does, and a tap beside one.
import shading { vec2 }
import test_tabs { css, wait }
import ./helpers/playing { after_wishes, laptop_world_at, opening_line }
import ./helpers/tabs { click_pixel, open_without_drawing }
import ./helpers/twin { twin_after }
import ./rules/kin { Kin }
import ./touch { Wish }

test "a click on a striding giraffe's far leg follows it, and plants nothing" with test_tabs {
  set_time_limit(12m)
  tab = open_without_drawing()
  tab.resize(1280, 720)
  wait(2.5s)
  click_pixel(tab, each((827.0, 440.0), (825.0, 459.0)))
  wait(100ms)
  expect tab.texts(css("aside h2")) == ["Mosi"] and not tab.has_text(css(".story"), "springs up")
}

test "a finger that comes down on a giraffe taps it, though it has walked on when the finger lifts" {
  var world = twin_after(12s)
  world.grant(:change_pace)
  at = world.camera.to_window(world.figures[0].pose(0).to_picture(vec2(-0.17, 0.45)))
  world.grant(:press(at))
  world.step(0.25)
  var unpressed = copy world
  world.grant(:tap(at))
  expect world.followed() == Kin.mosi and world.savanna.woodland.trees.size == 15

  // By then it's open grass there.
  for wish in [Wish.press(at), :tap(at)] { unpressed.grant(wish) }
  expect unpressed.followed() is none and unpressed.savanna.woodland.trees.size > 15
}

test "however long a tap on a giraffe lasts, and whatever moves meanwhile, it only picks a giraffe" (
  kin: Kin,
  start: u8,
  frames_down: u8,
  is_hurrying: Bool,
  is_following: Bool,
) {
  set_time_limit(120s)
  var world = twin_after(100ms * Int(start))
  if is_hurrying { world.grant(:change_pace) }
  if is_following { world.grant(:follow_the_next) }
  at = world.camera.to_window(world.figures[Int(kin)].pose(0).to_picture(vec2(-0.05, 0.5)))
  var quick = copy world
  for wish in [Wish.press(at), :tap(at)] { quick.grant(wish) }
  expect quick.followed() != world.followed()

  world.grant(:press(at))
  for _ in 0..frames_down { world.step(0.02) }
  woodland = copy world.savanna.woodland
  world.grant(:tap(at))
  expect world.followed() == quick.followed() and world.savanna.woodland == woodland
}

test "a tap on the sky plants nothing, opens no card and leaves the story alone" {
  world = laptop_world_at(1)
  sky = vec2(640.0 / 1280.0, 36.0 / 720.0)
  tapped = after_wishes(world, [:press(sky), :tap(sky)])
  expect tapped.savanna.woodland == world.savanna.woodland and not tapped.has_subject()
  expect tapped.story.line == opening_line
}
