// Helpers that look for things in the page's picture.
import shading { Vec2, vec2 }
import test_tabs { BrowserTab, TestColor, css }
import ../picture/figure { Figure }
import ../picture/stage { meters }
import ../rules/tree { Tree }
import ../world { World }
import ./playing { on_tree }
import ./tabs { pixel_of }

pub fn color_at(tab: BrowserTab, x: F64, y: F64) -> TestColor { tab.color_at(css("canvas"), x, y) }

pub fn color_in_picture(tab: BrowserTab, at: Vec2) -> TestColor {
  (x, y) = pixel_of(at)
  color_at(tab, x, y)
}

fn colors_near(tab: BrowserTab, at: Vec2) -> List<TestColor> {
  List.filled_by(5, k => color_in_picture(tab, at + vec2(F32(k) * 0.1 - 0.2, 0)))
}

pub fn colors_of_umbrella(tab: BrowserTab, tree: Tree) -> List<TestColor> {
  level = meters(tree.crown.height) - 0.4
  List.filled_by(9, k => color_in_picture(tab, on_tree(tree, F32(k) * 0.5 - 2, level)))
}

pub fn is_leaf_green(color: TestColor) -> Bool { color.g > color.r + 20 and color.b < 110 }

pub fn is_plum(color: TestColor) -> Bool { color.r > color.g + 10 and color.b > color.g - 10 }

pub fn is_giraffe_orange(color: TestColor) -> Bool {
  color.r > color.g + 20 and color.g > color.b + 15
}

// Whether most of what's seen along its back is a giraffe's coat.
pub fn shows_giraffe(tab: BrowserTab, figure: Figure) -> Bool {
  colors_near(tab, figure.pose(0).to_picture(vec2(-0.04, 0.52))).count(is_giraffe_orange) >= 3
}

pub fn is_amber(color: TestColor) -> Bool { color.r > 215 and color.r > color.b + 95 }

// How many of some places in the air are amber, from 5 to 11 meters east or west of a tree.
pub fn amber_beside(tab: BrowserTab, tree: Tree, way: F32) -> Int {
  List
    .filled_by(21, k => on_tree(tree, way * (5 + F32(k / 3)), 3.3 + F32(k % 3)))
    .count(at => is_amber(color_in_picture(tab, at)))
}

pub fn is_clear_of_leaves(tree: Tree, own: Vec2) -> Bool {
  tree.crown.twigs.all(
    twig => twig.leaves() == 0
      or (vec2(meters(twig.offset()), meters(twig.height)) - own).length() > 0.45
  )
}

// The color of a place in the picture, once `spread_fingers` has zoomed in around that pixel.
pub fn color_after_spread(tab: BrowserTab, x: F64, y: F64, at: Vec2) -> TestColor {
  (was_x, was_y) = pixel_of(at)
  color_at(tab, x + (was_x - x) * 3.0, y + (was_y - y) * 3.0)
}

pub fn is_bark(color: TestColor) -> Bool { color.r > color.g > color.b and color.g < 130 }

// The color of a place in the picture, wherever the twin's camera has got to.
pub fn color_seen_by(twin: World, tab: BrowserTab, at: Vec2) -> TestColor {
  (x, y) = pixel_of(at, camera: twin.camera)
  color_at(tab, x, y)
}

pub fn is_straw(color: TestColor) -> Bool {
  color.r > color.g + 18 and color.g > color.b + 25 and color.b > 105
}
