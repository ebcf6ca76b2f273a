// Holding a tree, which opens its diary.
import shading { Vec2, vec2 }
import test_tabs { BrowserTab, css, wait }
import ./helpers/playing { open_tree }
import ./helpers/tabs { open_without_drawing, pixel_of }
import ./helpers/twin { share_clearing, step_twin, twin_after }
import ./picture/stage { ground_of }
import ./rules/helpers { is_just_tickled, most_eaten_tree, quiet_tree }
import ./rules/kin { Kin }
import ./touch { Wish }
import ./world { World }

// Nobody has bitten this tree.
fn quiet_crown() -> Vec2 { stage.project(ground_of(quiet_tree), height: 3) }

fn come_down(tab: BrowserTab, is_finger: Bool, pixel: (F64, F64)) {
  if is_finger { return tab.finger_down(css("canvas"), pixel.0, pixel.1) }
  tab.point_at(css("canvas"), pixel.0, pixel.1)
  tab.pointer_down()
}

fn lift(tab: BrowserTab, is_finger: Bool) {
  if is_finger { tab.finger_up() } else { tab.pointer_up() }
  wait(100ms)
}

test "holding a tree for half a second reads it, and a quick tap then tickles it" with test_tabs {
  set_time_limit(12m)
  is_finger = each(true, false)
  tab = open_without_drawing(has_touch_screen: is_finger)
  come_down(tab, is_finger, pixel_of(quiet_crown()))
  wait(400ms)
  expect tab.count(css(".diary")) == 0
  wait(200ms)
  expect tab.count(css(".diary")) == 1
  wait(400ms)
  lift(tab, is_finger)
  expect tab.has_text(css(".story"), "opens its diary")

  var twin = twin_after(1s)
  twin.grant(:read(0))
  share_clearing(tab, edit twin)
  wait(2s)
  step_twin(edit twin, 2.6s)
  come_down(tab, is_finger, pixel_of(quiet_crown(), camera: twin.camera))
  wait(100ms)
  lift(tab, is_finger)
  wait(1s)
  expect tab.has_text(css(".story"), "The tree giggles") and tab.count(css(".diary")) == 1
}

test "a drag, a second finger or a canceled touch on a tree opens nothing" with test_tabs {
  set_time_limit(12m)
  tab = open_without_drawing(has_touch_screen: true)
  (x, y) = pixel_of(quiet_crown())
  tab.finger_down(css("canvas"), x, y)
  wait(200ms)
  tab.finger_move(css("canvas"), x - 60.0, y)
  wait(2s)
  tab.finger_up()
  expect tab.is_visible("Wind from the east")

  for finger in 1..=2 {
    tab.finger_down(css("canvas"), x, y - F64(finger) * 4.0, finger: finger)
  }

  wait(1s)
  for finger in 1..=2 { tab.finger_up(finger: finger) }

  tab.finger_down(css("canvas"), x, y)
  tab.cancel_touch()
  wait(1s)
  expect tab.count(css(".diary")) == 0

  // The card opens under this finger, and takes no click from it.
  (east, north) = pixel_of(stage.project(ground_of(most_eaten_tree), height: 0.8))
  tab.finger_down(css("canvas"), east, north)
  wait(1s)
  lift(tab, true)
  expect tab.has_text(css(".diary li"), "bitten by Mosi")
}

test "a hold reads a tree without tickling it, and the rest of that press does nothing" {
  var world = World.new(1)
  at = world.camera.to_window(stage.project(ground_of(quiet_tree), height: 0.8))
  for wish in [Wish.press(at), :hold, :drag(at, at - 0.2), :tap(at)] { world.grant(wish) }
  expect open_tree(world).place == quiet_tree and open_tree(world).alarm == 0
  expect world.savanna.weather == World.new(1).savanna.weather

  for wish in [Wish.press(at), :tap(at)] { world.grant(wish) }
  expect open_tree(world).place == quiet_tree and is_just_tickled(open_tree(world))
}

test "a slow press on the grass or on a giraffe is still a tap" {
  var world = World.new(1)
  grass = world.camera.to_window(stage.project(vec2(-7, 0.5)))
  mosi = world.camera.to_window(world.figures[0].pose(0).to_picture(vec2(0, 0.52)))
  for wish in [Wish.press(grass), :hold, :tap(grass)] { world.grant(wish) }
  expect world.savanna.woodland.trees.size > 15 and world.subject == :whole_plain
  for wish in [Wish.press(mosi), :hold, :tap(mosi)] { world.grant(wish) }
  expect world.followed() == Kin.mosi
}
