// What the picture shows of the tree that's being read.
import shading { Vec2, vec2 }
import test_tabs { BrowserTab, TestColor, css, wait }
import ../helpers/looking { color_seen_by, is_bark }
import ../helpers/playing { on_tree, open_tree }
import ../helpers/tabs { open_without_drawing, pixel_of, tab_height }
import ../helpers/twin { pass_time_in_both, read_in_both, step_twin, twin_after }
import ../rules/helpers { tick_at }
import ../rules/kin { Kin }
import ../world { World }
import ./acacia { Acacia }
import ./ghosts
import ./stage { meters }

with test_tabs

// Whose ghost a color would be taken for, if anyone's.
fn seen_as(color: TestColor) -> Kin? {
  Kin.all.first_where(kin => {
    (r, g, b) = ghosts.color_of(kin)
    (Int(r) - color.r).pow(2) + (Int(g) - color.g).pow(2) + (Int(b) - color.b).pow(2) < 50 * 50
  })
}

// A place on each of a giraffe's ghosts on the tree at (21.5, 11.5), this far from root to tip.
fn ghosts_of(twin: World, kin: Kin, along: F32 = 0.2) -> List<Vec2> {
  tree = twin.savanna.woodland.trees[5]
  shape = Acacia.of(tree, twin.scene(tab_height), twin.between)
  ghosts.of_tree(tree)
    .filter(ghost => ghost.color == ghosts.paint_of(kin))
    .map(
      ghost => shape.cutout.to_picture(
        shape.bent(ghost.center) + ghost.stem().from.mix(ghost.stem().to, along)
      )
    )
}

fn ghosts_seen(twin: World, tab: BrowserTab, kin: Kin) -> Int {
  ghosts_of(twin, kin).count(at => seen_as(color_seen_by(twin, tab, at)) == kin)
}

test "the tree that's being read has ghosts and marks, and the one in front fades, until Esc" {
  set_time_limit(12m)
  tab = open_without_drawing()
  var twin = twin_after(500ms)
  read_in_both(tab, edit twin)
  pass_time_in_both(tab, edit twin, 200ms)
  trees = copy twin.savanna.woodland.trees
  (open, in_front) = (trees[5], on_tree(trees[4], 2.5, meters(trees[4].crown.height) - 0.4))
  expect ghosts_seen(twin, tab, :amani) >= 14
  expect ghosts_seen(twin, tab, :jabu) >= 12
  expect color_seen_by(twin, tab, in_front).g > 150
  expect is_bark(color_seen_by(twin, tab, on_tree(open, 0, 1.2)))

  expect tab.texts(css(".heights text")) == ["Mosi", "Zuri", "Amani", "Jabu", "Nia", "Pip"]
  for k, mark in tab.bounding_boxes(css(".heights polygon")) {
    beside = on_tree(open, -meters(open.crown.radius), meters(Kin.all[k].height))
    (x, y) = pixel_of(beside, camera: twin.camera)
    expect (mark.y + mark.height / 2.0).is_near(y, 1.0)
    expect x - 30.0 < mark.x + mark.width < x
  }

  tab.press("escape")
  twin.grant(:step_back)
  pass_time_in_both(tab, edit twin, 200ms)
  expect ghosts_seen(twin, tab, :amani) == 0
  expect color_seen_by(twin, tab, in_front).g < 150 and tab.count(css(".heights")) == 0
}

// Hurries on to just before a second of the savanna, and then draws it.
fn hurry_both(tab: BrowserTab, edit twin: World, second: Int) {
  steps = (tick_at(second) - twin.savanna.ticks - 2) / 6
  tab.set_gpu_drawing(false)
  tab.press("h")
  twin.grant(:change_pace)
  wait(100ms * steps)
  step_twin(edit twin, 100ms * steps)
  tab.press("h")
  twin.grant(:change_pace)
  pass_time_in_both(tab, edit twin, 100ms * (tick_at(second) - twin.savanna.ticks))
}

test "a giraffe that's eating stands in front of the ghosts, which are in five colors" {
  set_time_limit(12m)
  tab = open_without_drawing()
  var twin = twin_after(500ms)
  read_in_both(tab, edit twin)
  hurry_both(tab, edit twin, 3 * 60 + 22)
  expect twin.savanna.herd[0].is_at(twin.savanna.woodland.trees[5].place)

  // His own ghosts are the ones behind his head. They're blue, and no part of him is.
  mosi = twin.figures[0].pose(twin.scene(tab_height).time)
  behind_him = List
    .filled_by(20, k => F32(k) / 20)
    .flat_map(along => ghosts_of(twin, :mosi, along: along))
    .filter(
      at => mosi.hide(mosi.cutout.from_picture(at) / vec2(mosi.facing, 1) / mosi.height) < -0.01
    )
  expect behind_him.size >= 5
  for at in behind_him {
    color = color_seen_by(twin, tab, at)
    expect color.r > color.b
  }

  expect Kin.all.filter(kin => ghosts_seen(twin, tab, kin) > 0)
    == [:mosi, :zuri, :amani, :jabu, :pip]
}

test "the six colors of the ghosts can be told apart, at midnight and at noon" {
  set_time_limit(20m)
  tab = open_without_drawing()
  var twin = twin_after(500ms)
  read_in_both(tab, edit twin)
  for (second, night) in [(658, 1.0), (778, 0.0)] {
    hurry_both(tab, edit twin, second)
    expect twin.scene(tab_height).night == F32(night)

    // Some are under others.
    for kin in Kin.all {
      expect ghosts_seen(twin, tab, kin) * 2 > ghosts_of(twin, kin).size
    }
  }
}

test "a tree's shadow runs unbroken from both sides of its foot to the shade of its crown" {
  set_time_limit(12m)
  tab = open_without_drawing()
  var twin = twin_after(500ms)
  for _ in 0..2 {
    tab.press("r")
    twin.grant(:read_the_next)
  }

  read_in_both(tab, edit twin)
  pass_time_in_both(tab, edit twin, 200ms)
  tree = open_tree(twin)
  sunlit = List
    .filled_by(9, k => on_tree(tree, F32(k) * 0.1 + 1.6, 0.1))
    .map(at => color_seen_by(twin, tab, at).r)
    .sorted()[4]
  for x in [-0.55, 0.5] {
    for k in 0..5 {
      expect color_seen_by(twin, tab, on_tree(tree, F32(x), F32(k) * -0.08)).r + 20 < sunlit
    }
  }
}
