// The page's world is the same each time, so a twin of it tells a test where to look and what to
// expect. These helpers keep the two in step.
import shading { Vec2, vec2 }
import test_tabs { BrowserTab, css, wait }
import ../camera { Clearing }
import ../world { World }
import ./tabs { pass_time }

// A tab has ten frames a second.
pub fn step_twin(edit twin: World, time: Duration) {
  for _ in 0..time.ms() / 100 { twin.step(0.1) }
}

pub fn twin_after(time: Duration) -> World {
  var twin = World.new(1)
  step_twin(edit twin, time)
  twin
}

// The page draws the last of this time.
pub fn pass_time_in_both(tab: BrowserTab, edit twin: World, time: Duration) {
  pass_time(tab, time)
  step_twin(edit twin, time)
}

pub fn resize_both(tab: BrowserTab, edit twin: World, wide: Int, high: Int) {
  tab.resize(wide, high)
  twin.camera.resize(F32(wide) / F32(high))
}

// Follows the next giraffe, and waits for the camera to get there.
pub fn follow_in_both(tab: BrowserTab, edit twin: World) {
  tab.press("g")
  twin.grant(:follow_the_next)
  wait(2s)
  step_twin(edit twin, 2s)
}

// Gives the twin the room that the page's styles leave for a tree that's being read.
pub fn share_clearing(tab: BrowserTab, edit twin: World) {
  (window, box) = (tab.bounding_box(css("canvas")), tab.bounding_box(css(".clearing")))
  size = vec2(F32(window.width), F32(window.height))
  twin.clearing = Clearing {
    top_left: vec2(F32(box.x), F32(box.y)) / size,
    size: vec2(F32(box.width), F32(box.height)) / size,
  }
}

// Reads the next tree, and waits for the camera to get there.
pub fn read_in_both(tab: BrowserTab, edit twin: World) {
  tab.press("r")
  twin.grant(:read_the_next)
  share_clearing(tab, edit twin)
  wait(2s)
  step_twin(edit twin, 2s)
}

// Whether an element hides a place in the picture, wherever the twin's camera has got to.
pub fn is_under(tab: BrowserTab, selector: Str, twin: World, at: Vec2) -> Bool {
  (window, box) = (tab.bounding_box(css("canvas")), tab.bounding_box(css(selector)))
  uv = twin.camera.to_window(at)
  box.x < F64(uv.x) * window.width < box.x + box.width
    and box.y < F64(uv.y) * window.height < box.y + box.height
}
