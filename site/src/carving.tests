// What the picture shows of the tree that's being read.
import shading { Vec2, vec2 }
import test_tabs { TestColor, css }
import ./looking {
  color_seen_by, height, is_bark, on_tree, open_without_drawing, pass_time, read_in_both,
  twin_after,
}
import ./picture/acacia { Acacia }
import ./picture/ghosts
import ./picture/stage { meters }
import ./rules/kin { Kin }
import ./world { World }

with test_tabs

fn is_amanis(color: TestColor) -> Bool { color.b > 170 and color.r < 130 }

// His is nearly black, and is a dark gray where the pale grass shows through it.
fn is_jabus(color: TestColor) -> Bool { color.r < 125 and (color.r - color.g).abs() < 30 }

// The middles of a giraffe's ghosts on the tree at (21.5, 11.5).
fn ghosts_of(twin: World, kin: Kin) -> List<Vec2> {
  tree = twin.savanna.woodland.trees[5]
  shape = Acacia.of(tree, twin.scene(height), twin.between)
  ghosts.of_tree(tree)
    .filter(ghost => ghost.color == ghosts.paint_of(kin))
    .map(ghost => shape.cutout.to_picture(shape.bent(ghost.center)))
}

test "the tree that's being read has ghosts and marks, and the one in front fades, until Esc" {
  set_time_limit(12m)
  tab = open_without_drawing()
  var twin = twin_after(500ms)
  read_in_both(tab, edit twin)
  pass_time(tab, 200ms)
  for _ in 0..2 { twin.step(0.1) }
  trees = copy twin.savanna.woodland.trees
  (open, in_front) = (trees[5], on_tree(trees[4], 2.5, meters(trees[4].crown.height) - 0.4))
  expect ghosts_of(twin, :amani).count(at => is_amanis(color_seen_by(twin, tab, at))) >= 14
  expect ghosts_of(twin, :jabu).count(at => is_jabus(color_seen_by(twin, tab, at))) >= 12
  expect color_seen_by(twin, tab, in_front).g > 150
  expect is_bark(color_seen_by(twin, tab, on_tree(open, 0, 1.2)))

  expect tab.texts(css(".heights text")) == ["Mosi", "Zuri", "Amani", "Jabu", "Nia", "Pip"]
  view = twin.camera.view()
  for k, mark in tab.bounding_boxes(css(".heights polygon")) {
    at = (on_tree(open, -meters(open.crown.radius), meters(Kin.all[k].height)) - view.top_left)
      * (F32(height) / view.size.y)
    expect (mark.y + mark.height / 2.0).is_near(F64(at.y), 1.0)
    expect F64(at.x) - 30.0 < mark.x + mark.width < F64(at.x)
  }

  tab.press("escape")
  twin.grant(:step_back)
  pass_time(tab, 200ms)
  for _ in 0..2 { twin.step(0.1) }
  expect not ghosts_of(twin, :amani).any(at => is_amanis(color_seen_by(twin, tab, at)))
  expect color_seen_by(twin, tab, in_front).g < 150 and tab.count(css(".heights")) == 0
}

test "a tree's shadow runs unbroken from both sides of its foot to the shade of its crown" {
  set_time_limit(12m)
  tab = open_without_drawing()
  var twin = twin_after(500ms)
  for _ in 0..2 {
    tab.press("r")
    twin.grant(:read_the_next)
  }

  read_in_both(tab, edit twin)
  pass_time(tab, 200ms)
  for _ in 0..2 { twin.step(0.1) }
  tree = twin.tree_being_read() else panic("no diary is open")
  sunlit = List
    .filled_by(9, k => on_tree(tree, F32(k) * 0.1 + 1.6, 0.1))
    .map(at => color_seen_by(twin, tab, at).r)
    .sorted()[4]
  for x in [-0.55, 0.5] {
    for k in 0..5 {
      expect color_seen_by(twin, tab, on_tree(tree, F32(x), F32(k) * -0.08)).r + 20 < sunlit
    }
  }
}
