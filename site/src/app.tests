import shading { Vec2, vec2 }
import test_tabs { BrowserTab, TestColor, css, open_blank_tab, open_tab, wait }
import ./picture/acacia { Acacia }
import ./picture/figure { Figure }
import ./picture/flourishes
import ./picture/stage { Cutout, meters }
import ./rules/kin { Kin }
import ./rules/tree { Tree }
import ./world { World }

with test_tabs

const width = 640
const height = 400

// The GPU is slow here, so it only draws when a test is about to look.
fn open_savanna() -> BrowserTab {
  tab = open_blank_tab()
  tab.add_gpu()
  tab.resize(width, height)
  tab.set_frame_rate(10)
  tab.visit("/")
  pass_time(tab, 500ms)
  tab
}

fn pass_time(tab: BrowserTab, time: Duration) {
  tab.set_gpu_drawing(false)
  wait(time - 200ms)
  tab.set_gpu_drawing(true)
  wait(200ms)
}

fn color_at(tab: BrowserTab, x: F64, y: F64) -> TestColor { tab.color_at(css("canvas"), x, y) }

// The page's world is the same each time, so a twin of it tells a test where to look.
fn twin_after(time: Duration) -> World {
  var world = World.new(1)
  for _ in 1..time.ms() / 100 { world.step(0.1) }
  world
}

// The pixel that shows a place in the picture, while the camera hasn't been moved.
fn pixel_of(at: Vec2) -> (F64, F64) {
  view = World.new(1).camera.view()
  uv = (at - view.top_left) / view.size
  (F64(uv.x) * F64(width), F64(uv.y) * F64(height))
}

fn color_in_picture(tab: BrowserTab, at: Vec2) -> TestColor {
  (x, y) = pixel_of(at)
  color_at(tab, x, y)
}

fn colors_near(tab: BrowserTab, at: Vec2) -> List<TestColor> {
  List.filled_by(5, k => color_in_picture(tab, at + vec2(F32(k) * 0.1 - 0.2, 0)))
}

fn on_tree(tree: Tree, x: F32, y: F32) -> Vec2 {
  Cutout.at(stage.ground_of(tree.place)).to_picture(vec2(x, y))
}

fn colors_of_umbrella(tab: BrowserTab, tree: Tree) -> List<TestColor> {
  level = meters(tree.crown.height) - 0.4
  List.filled_by(9, k => color_in_picture(tab, on_tree(tree, F32(k) * 0.5 - 2, level)))
}

fn is_leaf_green(color: TestColor) -> Bool { color.g > color.r + 20 and color.b < 110 }

fn is_plum(color: TestColor) -> Bool { color.r > color.g + 10 and color.b > color.g - 10 }

test "there's a blue sky over a green plain, even after the GPU has been lost" {
  set_time_limit(3m)
  tab = open_savanna()
  for _ in 0..2 {
    (sky, grass) = (color_at(tab, 400.0, 4.0), color_at(tab, 10.0, 260.0))
    expect sky.b > sky.r + 50 and grass.g > grass.b + 20
    tab.lose_gpu(missing_for: 1s)
    pass_time(tab, 5s)
  }
}

test "a browser without WebGPU is told so" {
  expect open_tab("/").is_visible("This page needs WebGPU.")
}

test "each tree has a trunk and a shadow, and its leaves are green or plum as the rules say" {
  set_time_limit(3m)
  (tab, world) = (open_savanna(), twin_after(500ms))
  trees = world.savanna.woodland.trees
  sweet = trees.first_where(tree => tree.bitterness == 0) else panic("no tree is sweet")
  bitter = trees.max_by(tree => tree.bitterness - tree.wariness) else panic("there are no trees")
  expect colors_of_umbrella(tab, sweet).all(is_leaf_green)

  // Leaves turn a twig at a time, and a few of this tree's haven't yet.
  expect colors_of_umbrella(tab, bitter).count(is_plum) >= 7

  trunk = color_in_picture(tab, on_tree(sweet, 0, 0.4))
  expect trunk.r > trunk.g > trunk.b and trunk.r < 130
  shade = color_in_picture(tab, on_tree(sweet, -2, -1.2))
  expect shade.r + 20 < color_in_picture(tab, on_tree(sweet, -2, -2.2)).r
}

fn is_giraffe_orange(color: TestColor) -> Bool { color.r > color.g + 20 and color.g > color.b + 15 }

// Whether most of what's seen along its back is a giraffe's coat.
fn shows_giraffe(tab: BrowserTab, figure: Figure) -> Bool {
  colors_near(tab, figure.pose(0).to_picture(vec2(-0.04, 0.52))).count(is_giraffe_orange) >= 3
}

test "the giraffes are drawn where they stand, and are gone from there once they've moved on" {
  set_time_limit(3m)
  (tab, first) = (open_savanna(), twin_after(500ms))
  expect first.figures.all(figure => shows_giraffe(tab, figure))

  pass_time(tab, 20s)
  later = twin_after(20.5s)
  expect later.figures.count(figure => shows_giraffe(tab, figure)) >= 4
  expect first.figures.count(figure => shows_giraffe(tab, figure)) <= 2
}

fn is_amber(color: TestColor) -> Bool { color.r > 215 and color.r > color.b + 95 }

// How many of some places in the air are amber, from 5 to 11 meters east or west of a tree.
fn amber_beside(tab: BrowserTab, tree: Tree, way: F32) -> Int {
  List
    .filled_by(21, k => on_tree(tree, way * (5 + F32(k / 3)), 3.3 + F32(k % 3)))
    .count(at => is_amber(color_in_picture(tab, at)))
}

test "amber drifts downwind of a tree that's being browsed, and not upwind" {
  set_time_limit(3m)
  (tab, world) = (open_savanna(), twin_after(500ms))
  browsed = world.savanna.woodland.trees.filter(tree => tree.alarm > 0)
  foremost = browsed.min_by(tree => tree.place.x) else panic("no tree is being browsed")
  expect amber_beside(tab, foremost, 1) >= 3 and amber_beside(tab, foremost, -1) == 0
}

fn tap(tab: BrowserTab, at: Vec2) {
  (x, y) = pixel_of(at)
  tab.point_at(css("canvas"), x, y)
  tab.pointer_down()
  tab.pointer_up()
}

test "a tickled tree gives off amber, which goes the way that the viewer dragged the wind" {
  set_time_limit(3m)
  tab = open_savanna()
  tab.point_at(css("canvas"), 500.0, 200.0)
  tab.pointer_down()
  tab.point_at(css("canvas"), 420.0, 200.0)
  pass_time(tab, 200ms)
  expect color_at(tab, 440.0, 200.0).b > 200
  tab.pointer_up()

  quiet = twin_after(500ms).savanna.woodland.trees[11]
  pass_time(tab, 2s)
  expect tab.is_visible("Wind from the east") and amber_beside(tab, quiet, -1) == 0
  tap(tab, on_tree(quiet, 0, meters(quiet.crown.height) - 0.4))
  pass_time(tab, 5s)
  expect amber_beside(tab, quiet, -1) >= 3 and amber_beside(tab, quiet, 1) == 0
}

test "a tap on the grass plants a tree there" {
  set_time_limit(3m)
  tab = open_savanna()
  trunk = stage.project(vec2(-7, 0.5), height: 0.5)
  expect color_in_picture(tab, trunk).g > 150
  tap(tab, stage.project(vec2(-7, 0.5)))
  pass_time(tab, 6s)
  expect tab.has_text(css(".story"), "springs up")
  expect color_in_picture(tab, trunk).g < 110
}

test "the buttons and the keys turn the wind" {
  set_time_limit(3m)
  tab = open_savanna()
  tab.set_gpu_drawing(false)
  expect tab.is_visible("Wind from the west")
  tab.click("Turn the wind left")
  wait(2s)
  expect tab.is_visible("Wind from the southwest")
  for _ in 0..3 { tab.press("right") }
  wait(2s)
  expect tab.is_visible("Wind from the north")
}

test "a tapped giraffe is followed close up, and its card shows its meal" {
  set_time_limit(3m)
  tab = open_savanna()
  tap(tab, twin_after(500ms).figures[0].pose(0).to_picture(vec2(0, 0.52)))
  pass_time(tab, 3s)
  mosi = twin_after(3.5s).savanna.herd[0]
  expect tab.texts(css("aside h2")) == ["Mosi"]
  expect tab.is_visible("5.8 m tall, {mosi.swallowed} leaves eaten")
  expect tab.count(css("aside rect")) == mosi.appetite.mouthfuls.size > 0
  expect List.filled_by(9, k => color_at(tab, 312.0 + F64(k) * 3.0, 215.0)).count(is_giraffe_orange)
    >= 6

  tab.set_gpu_drawing(false)
  tab.click("Follow a giraffe")
  wait(200ms)
  expect tab.texts(css("aside h2")) == ["Zuri"] and tab.is_enabled("See the whole plain")
  tab.press("escape")
  wait(200ms)
  expect tab.count(css("aside")) == 0 and tab.is_disabled("See the whole plain")
}

test "the story opens with the idea, and goes on to what the giraffes decide" {
  set_time_limit(3m)
  tab = open_savanna()
  tab.set_gpu_drawing(false)
  expect tab.has_text(css(".story"), "so the giraffes walk into the wind")
  wait(25s)
  line = twin_after(25.5s).story.line
  expect tab.texts(css(".story")) == [line] and Kin.all.any(kin => line.contains(kin.title))

  tab.click("Tickle a tree")
  wait(200ms)
  expect tab.has_text(css(".story"), "The tree giggles")
  for _ in 0..20 { tab.click("Plant a grove") }
  wait(200ms)
  expect tab.is_visible("There's no room for another tree there.")
}

test "on a phone, the controls fit and don't cover each other" {
  set_time_limit(3m)
  tab = open_savanna()
  tab.set_gpu_drawing(false)
  tab.resize(360, 700)
  tab.press("g")
  wait(300ms)
  boxes = [".thoughts", ".story", ".vane", ".tools"].map(name => tab.bounding_box(css(name)))
  for k, box in boxes {
    expect 0.0 <= box.x and box.x + box.width <= 360.0 and box.y + box.height <= 700.0
    expect not boxes[..k].any(other => other.overlaps(box))
  }
}

test "starlings burst from a tickled tree, and a heart rises from a giraffe that keeps company" {
  set_time_limit(3m)
  tab = open_savanna()
  pass_time(tab, 7s)
  var world = twin_after(7.5s)
  tab.press("t")
  world.grant(:tickle_a_tree)
  for _ in 0..10 { world.step(0.1) }
  pass_time(tab, 1s)

  birds = world.savanna.woodland.trees.flat_map(
    tree => flourishes.birds_of(Acacia.of(tree, world.scene(height), world.between))
  )
  expect birds.map(bird => color_in_picture(tab, bird.at)).count(color => color.b > color.r + 40)
    >= 4

  poses = world.figures.map(figure => figure.pose(0))
  fond = poses.first_where(pose => pose.since_fond < 1) else panic("nobody is keeping company")
  heart = color_in_picture(tab, flourishes.heart_quad(fond).center)
  expect heart.r > 210 and heart.g < 110
}
