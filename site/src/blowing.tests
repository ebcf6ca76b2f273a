// How the viewer turns the wind, and sets its strength.
import math { pi }
import shading { vec2 }
import test_tabs { css, wait }
import ./helpers/playing { laptop_world_at, pass_seconds, press_keys }
import ./helpers/tabs { open_savanna }
import ./rules/wind { Wind }
import ./touch { Wish }
import ./world { World }

test "a drag up the picture blows away from the viewer, and a longer one blows harder" {
  var world = World.new(1)
  (to, north) = each((vec2(0.5, 0.8), 18), (vec2(0.5, 0.2), 45))
  world.grant(:drag(vec2(0.5, 0.85), to))
  for _ in 0..30 { world.step(0.1) }
  expect world.savanna.weather.wind() == Wind { east: 0, north }
}

test "turning the vane just after a hard drag leaves the wind blowing hard" {
  var world = World.new(1)
  world.grant(:drag(vec2(0.1, 0.5), vec2(0.9, 0.5)))
  world.step(0.2)
  world.grant(:turn_wind(pi))
  for _ in 0..50 { world.step(0.1) }
  expect world.savanna.weather.wind() == Wind { east: -45, north: 0 }
}

test "the wind settles the same, however quickly it's asked for" (moves: [(i8, i8, Bool); 3]) {
  set_time_limit(120s)
  var hasty = World.new(1), patient = World.new(1)
  for (x, y, is_drag) in moves {
    wish: Wish = if is_drag {
      :drag(vec2(0.5, 0.5), vec2(F32(x), F32(y)) / 256 + 0.5)
    } else {
      :turn_wind(F64(x) / 10.0)
    }

    hasty.grant(wish)
    patient.grant(wish)
    pass_seconds(edit patient, 5)
  }

  pass_seconds(edit hasty, 5)
  (quick, slow) = (hasty.savanna.weather, patient.savanna.weather)
  expect quick.strength.is_near(slow.strength, 0.001) and (quick.angle - slow.angle).cos() > 0.9999
}

test "the keys alone can blow the faintest wind and the stiffest" {
  var world = World.new(1)
  for (keys, east) in [("up", 45), ("down", 15), ("up", 45)] {
    press_keys(edit world, keys, times: 10)
    for _ in 0..30 { world.step(0.1) }
    expect world.savanna.weather.wind() is Wind { north: 1..=3, .. }
    expect world.savanna.weather.wind().east == east
  }
}

test "the buttons and the keys turn the wind" with test_tabs {
  set_time_limit(12m)
  tab = open_savanna()
  tab.set_gpu_drawing(false)
  expect tab.is_visible("Wind from the west")
  tab.click("Turn the wind left")
  wait(2s)
  expect tab.is_visible("Wind from the southwest")
  expect tab.attribute(css(".vane > svg path"), "transform") == "rotate(-48)"
  for _ in 0..3 { tab.press("right") }
  wait(2s)
  expect tab.is_visible("Wind from the north")
}

test "a second finger that only brushes the screen doesn't blow the wind from where it touched"
    with test_tabs {
  set_time_limit(12m)
  tab = open_savanna()
  tab.set_gpu_drawing(false)
  tab.finger_down(css("canvas"), 200.0, 250.0)
  tab.finger_down(css("canvas"), 500.0, 250.0, finger: 2)
  tab.finger_up(finger: 2)
  tab.finger_move(css("canvas"), 300.0, 250.0)
  tab.finger_up()
  wait(2s)
  expect tab.is_visible("Wind from the west")

  // The next stroke counts as usual.
  tab.finger_down(css("canvas"), 300.0, 250.0)
  tab.finger_move(css("canvas"), 200.0, 250.0)
  tab.finger_up()
  wait(2s)
  expect tab.is_visible("Wind from the east")
}

test "the story says when the wind can blow no harder, or no softer" {
  var world = laptop_world_at(1)
  for (key, presses, line) in [
    ("up", 2, "The wind freshens, and hurries the warnings on."),
    ("up", 1, "The wind blows as hard as it can."),
    ("down", 4, "The wind drops."),
    ("down", 1, "The wind is the faintest breath."),
  ] {
    for _ in 0..presses {
      press_keys(edit world, key)
      expect world.story.line == line
    }
  }
}
