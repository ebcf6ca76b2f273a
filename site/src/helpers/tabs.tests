// Helpers that open the page on a GPU, work its controls and read its words.
import shading { Vec2 }
import test_tabs { BrowserTab, css, open_blank_tab, wait }
import ../camera { Camera }

pub const tab_width = 640
pub const tab_height = 400

// The GPU is slow here, so it only draws when a test is about to look.
pub fn open_savanna() -> BrowserTab {
  tab = open_at_start()
  pass_time(tab, 500ms)
  tab
}

// This is much quicker, for a test that never looks at the picture.
pub fn open_without_drawing(has_touch_screen: Bool = false) -> BrowserTab {
  tab = open_at_start(has_touch_screen: has_touch_screen)
  tab.set_gpu_drawing(false)
  wait(500ms)
  tab
}

fn open_at_start(has_touch_screen: Bool = false) -> BrowserTab {
  tab = open_blank_tab()
  if has_touch_screen { tab.add_touch_screen() }
  tab.add_gpu()
  tab.resize(tab_width, tab_height)
  tab.set_frame_rate(10)
  tab.visit("/")
  tab
}

pub fn pass_time(tab: BrowserTab, time: Duration) {
  tab.set_gpu_drawing(false)
  wait(time - 200ms)
  tab.set_gpu_drawing(true)
  wait(200ms)
}

// The pixel in which a camera shows a place in the picture. By default it's one that hasn't moved.
pub fn pixel_of(at: Vec2, camera: Camera = Camera()) -> (F64, F64) {
  share = camera.to_window(at)
  (F64(share.x) * F64(tab_width), F64(share.y) * F64(tab_height))
}

pub fn click_pixel(tab: BrowserTab, pixel: (F64, F64)) {
  tab.point_at(css("canvas"), pixel.0, pixel.1)
  tab.pointer_down()
  tab.pointer_up()
}

// Presses a key, and lets a frame go by.
pub fn press_and_wait(tab: BrowserTab, key: Str) {
  tab.press(key)
  wait(100ms)
}

pub fn hold_key(tab: BrowserTab, key: Str, repeats: Int) {
  tab.key_down(key)
  for _ in 0..repeats { tab.key_repeat(key) }
  tab.key_up(key)
}

// Spreads two fingers to three times as far apart, around a pixel, and leaves them down.
pub fn spread_fingers(tab: BrowserTab, x: F64, y: F64) {
  tab.finger_down(css("canvas"), x - 30.0, y)
  tab.finger_down(css("canvas"), x + 30.0, y, finger: 2)
  tab.finger_move(css("canvas"), x - 90.0, y)
  tab.finger_move(css("canvas"), x + 90.0, y, finger: 2)
}

// Each giraffe's leaves and cuts on the open card, if it has any.
pub fn eaters_shown(tab: BrowserTab) -> Text {
  tab.texts(css(".diary td"))
    .chunks(4)
    .map(row => "{row[0]} {row[1]}/{row[2]}")
    .filter(row => not row.ends_with(" 0/0"))
    .join(", ")
}

pub fn buttons_shown(tab: BrowserTab) -> Text { tab.texts(css(".diary td button")).join(" ") }
