// What the picture shows of the wind, and of the warnings that it carries.
import shading { vec2 }
import test_tabs { css }
import ../helpers/looking { amber_beside, color_at, color_in_picture, is_amber }
import ../helpers/playing { on_tree }
import ../helpers/tabs { click_pixel, open_savanna, pass_time, pixel_of, tab_height }
import ../helpers/twin { twin_after }
import ../rules/helpers { old_tree, tree_at }
import ./breeze
import ./stage { meters }

with test_tabs

test "amber drifts downwind of a tree that's being browsed, and not upwind" {
  set_time_limit(12m)
  (tab, world) = (open_savanna(), twin_after(500ms))
  browsed = world.savanna.woodland.trees.filter(tree => tree.alarm > 0)
  foremost = browsed.min_by(tree => tree.place.x) else panic("no tree is being browsed")
  expect amber_beside(tab, foremost, 1) >= 3 and amber_beside(tab, foremost, -1) == 0
}

test "a tickled tree gives off amber, which goes the way that the viewer dragged the wind" {
  set_time_limit(12m)
  tab = open_savanna()
  tab.point_at(css("canvas"), 500.0, 200.0)
  tab.pointer_down()
  tab.point_at(css("canvas"), 420.0, 200.0)
  pass_time(tab, 200ms)
  expect color_at(tab, 440.0, 200.0).b > 200
  tab.pointer_up()

  quiet = tree_at(twin_after(500ms).savanna, old_tree)
  pass_time(tab, 2s)
  expect tab.is_visible("Wind from the east") and amber_beside(tab, quiet, -1) == 0
  click_pixel(tab, pixel_of(on_tree(quiet, 0, meters(quiet.crown.height) - 0.4)))
  pass_time(tab, 5s)
  expect amber_beside(tab, quiet, -1) >= 3 and amber_beside(tab, quiet, 1) == 0
}

test "a warned tree's leaves are tipped with amber, and the wind leaves white streaks" {
  set_time_limit(12m)
  (tab, world) = (open_savanna(), twin_after(500ms))
  warned =
    world.savanna.woodland.trees.max_by(tree => tree.wariness) else panic("there are no trees")
  top = List.filled_by(
    24,
    k => on_tree(warned, F32(k / 3) * 0.3 - 1, meters(warned.crown.height) - F32(k % 3) * 0.1),
  )
  expect top.count(at => is_amber(color_in_picture(tab, at))) >= 2

  streak = breeze.streaks(world.scene(tab_height)).min_by(streak => (streak.age - 0.5).abs())
    else panic("it's calm")
  across = List.filled_by(12, k => streak.from.mix(streak.to, 0.5) + vec2(0, F32(k) * 0.05 - 0.3))
  expect across.any(at => color_in_picture(tab, at).b > 190)
}
