// Helpers that open the page on a GPU, and look for things in its picture.
import shading { Camera2d, Vec2, vec2 }
import test_tabs { BrowserTab, TestColor, css, open_blank_tab, wait }
import ./helpers/playing { on_tree }
import ./picture/figure { Figure }
import ./picture/stage { meters }
import ./rules/tree { Tree }
import ./world { World }

pub const tab_width = 640
pub const tab_height = 400

// The GPU is slow here, so it only draws when a test is about to look.
pub fn open_savanna() -> BrowserTab {
  tab = open_at_start()
  pass_time(tab, 500ms)
  tab
}

// This is much quicker, for a test that never looks at the picture.
pub fn open_without_drawing(has_touch_screen: Bool = false) -> BrowserTab {
  tab = open_at_start(has_touch_screen: has_touch_screen)
  tab.set_gpu_drawing(false)
  wait(500ms)
  tab
}

fn open_at_start(has_touch_screen: Bool = false) -> BrowserTab {
  tab = open_blank_tab()
  if has_touch_screen { tab.add_touch_screen() }
  tab.add_gpu()
  tab.resize(tab_width, tab_height)
  tab.set_frame_rate(10)
  tab.visit("/")
  tab
}

pub fn pass_time(tab: BrowserTab, time: Duration) {
  tab.set_gpu_drawing(false)
  wait(time - 200ms)
  tab.set_gpu_drawing(true)
  wait(200ms)
}

pub fn color_at(tab: BrowserTab, x: F64, y: F64) -> TestColor { tab.color_at(css("canvas"), x, y) }

// The page's world is the same each time, so a twin of it tells a test where to look.
pub fn twin_after(time: Duration) -> World {
  var world = World.new(1)
  for _ in 0..time.ms() / 100 { world.step(0.1) }
  world
}

// The pixel that shows a place in the picture, while the camera hasn't been moved.
pub fn pixel_of(at: Vec2) -> (F64, F64) {
  view = World.new(1).camera.view()
  uv = (at - view.top_left) / view.size
  (F64(uv.x) * F64(tab_width), F64(uv.y) * F64(tab_height))
}

pub fn color_in_picture(tab: BrowserTab, at: Vec2) -> TestColor {
  (x, y) = pixel_of(at)
  color_at(tab, x, y)
}

pub fn colors_near(tab: BrowserTab, at: Vec2) -> List<TestColor> {
  List.filled_by(5, k => color_in_picture(tab, at + vec2(F32(k) * 0.1 - 0.2, 0)))
}

pub fn colors_of_umbrella(tab: BrowserTab, tree: Tree) -> List<TestColor> {
  level = meters(tree.crown.height) - 0.4
  List.filled_by(9, k => color_in_picture(tab, on_tree(tree, F32(k) * 0.5 - 2, level)))
}

pub fn is_leaf_green(color: TestColor) -> Bool { color.g > color.r + 20 and color.b < 110 }

pub fn is_plum(color: TestColor) -> Bool { color.r > color.g + 10 and color.b > color.g - 10 }

pub fn is_giraffe_orange(color: TestColor) -> Bool {
  color.r > color.g + 20 and color.g > color.b + 15
}

// Whether most of what's seen along its back is a giraffe's coat.
pub fn shows_giraffe(tab: BrowserTab, figure: Figure) -> Bool {
  colors_near(tab, figure.pose(0).to_picture(vec2(-0.04, 0.52))).count(is_giraffe_orange) >= 3
}

pub fn is_amber(color: TestColor) -> Bool { color.r > 215 and color.r > color.b + 95 }

// How many of some places in the air are amber, from 5 to 11 meters east or west of a tree.
pub fn amber_beside(tab: BrowserTab, tree: Tree, way: F32) -> Int {
  List
    .filled_by(21, k => on_tree(tree, way * (5 + F32(k / 3)), 3.3 + F32(k % 3)))
    .count(at => is_amber(color_in_picture(tab, at)))
}

pub fn tap(tab: BrowserTab, at: Vec2) {
  (x, y) = pixel_of(at)
  tab.point_at(css("canvas"), x, y)
  tab.pointer_down()
  tab.pointer_up()
}

pub fn hold(tab: BrowserTab, key: Str, repeats: Int) {
  tab.key_down(key)
  for _ in 0..repeats { tab.key_repeat(key) }
  tab.key_up(key)
}

pub fn is_clear_of_leaves(tree: Tree, own: Vec2) -> Bool {
  tree.crown.twigs.all(
    twig => twig.leaves() == 0
      or (vec2(meters(twig.offset()), meters(twig.height)) - own).length() > 0.45
  )
}

// Spreads two fingers to three times as far apart, around a pixel, and leaves them down.
pub fn spread_fingers(tab: BrowserTab, x: F64, y: F64) {
  tab.finger_down(css("canvas"), x - 30.0, y)
  tab.finger_down(css("canvas"), x + 30.0, y, finger: 2)
  tab.finger_move(css("canvas"), x - 90.0, y)
  tab.finger_move(css("canvas"), x + 90.0, y, finger: 2)
}

// The color of a place in the picture, once `spread_fingers` has zoomed in around that pixel.
pub fn color_after_spread(tab: BrowserTab, x: F64, y: F64, at: Vec2) -> TestColor {
  (was_x, was_y) = pixel_of(at)
  color_at(tab, x + (was_x - x) * 3.0, y + (was_y - y) * 3.0)
}

pub fn is_bark(color: TestColor) -> Bool { color.r > color.g > color.b and color.g < 130 }

// The color of a place in the picture, wherever the twin's camera has got to.
pub fn color_seen_by(twin: World, tab: BrowserTab, at: Vec2) -> TestColor {
  uv = (at - twin.camera.view().top_left) / twin.camera.view().size
  color_at(tab, F64(uv.x) * F64(tab_width), F64(uv.y) * F64(tab_height))
}

pub fn is_straw(color: TestColor) -> Bool {
  color.r > color.g + 18 and color.g > color.b + 25 and color.b > 105
}

pub fn resize_both(tab: BrowserTab, edit twin: World, wide: Int, high: Int) {
  tab.resize(wide, high)
  twin.camera.resize(F32(wide) / F32(high))
}

// Follows the next giraffe, and waits for the camera to get there.
pub fn follow_in_both(tab: BrowserTab, edit twin: World) {
  tab.press("g")
  twin.grant(:follow_the_next)
  wait(2s)
  for _ in 0..20 { twin.step(0.1) }
}

// Whether an element hides a place in the picture, wherever the twin's camera has got to.
pub fn is_under(tab: BrowserTab, selector: Str, twin: World, at: Vec2) -> Bool {
  (window, box) = (tab.bounding_box(css("canvas")), tab.bounding_box(css(selector)))
  uv = (at - twin.camera.view().top_left) / twin.camera.view().size
  box.x < F64(uv.x) * window.width < box.x + box.width
    and box.y < F64(uv.y) * window.height < box.y + box.height
}

// Gives the twin the room that the page's styles leave for a tree that's being read.
pub fn share_clearing(tab: BrowserTab, edit twin: World) {
  (window, box) = (tab.bounding_box(css("canvas")), tab.bounding_box(css(".clearing")))
  size = vec2(F32(window.width), F32(window.height))
  twin.clearing = Camera2d {
    top_left: vec2(F32(box.x), F32(box.y)) / size,
    size: vec2(F32(box.width), F32(box.height)) / size,
  }
}

// Reads the next tree, and waits for the camera to get there.
pub fn read_in_both(tab: BrowserTab, edit twin: World) {
  tab.press("r")
  twin.grant(:read_the_next)
  share_clearing(tab, edit twin)
  wait(2s)
  for _ in 0..20 { twin.step(0.1) }
}

// Each giraffe's leaves and cuts on the open card, if it has any.
pub fn meals_shown(tab: BrowserTab) -> Text {
  tab.texts(css(".diary td"))
    .chunks(4)
    .map(row => "{row[0]} {row[1]}/{row[2]}")
    .filter(meal => not meal.ends_with(" 0/0"))
    .join(", ")
}
