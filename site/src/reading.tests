// Which tree's diary is open, and what that does to the view.
import shading { vec2 }
import ./camera { Clearing }
import ./helpers/playing { left_of_a_card, open_tree, pass_seconds, read_at, tap_at }
import ./picture/acacia
import ./picture/stage { ground_of }
import ./rules/helpers { death_second, is_just_tickled, most_eaten_tree, old_tree }
import ./rules/kin { Kin }
import ./story
import ./touch { Wish }
import ./world { World }

test "reading ends following, and the reverse, and stepping back ends either" {
  var world = World.new(1)
  world.grant(:follow_the_next)
  world.grant(:read_the_next)
  expect world.followed() is none and open_tree(world).place == most_eaten_tree
  world.grant(:follow_the_next)
  expect world.subject == :giraffe(:mosi) and world.tree_being_read() is none
  world.grant(:read_the_next)
  world.grant(:step_back)
  expect not world.has_subject()
}

test "zooming, the wind, planting, tickling and hurrying leave a diary open" {
  var world = World.new(1)
  world.grant(:read_the_next)
  wishes: [Wish; _] = [
    :zoom(2), :zoom(0.01), :steer(vec2(0.2, 0.2), vec2(0.1, 0), 1), :turn_wind(1.0),
    :drag(vec2(0.2, 0.2), vec2(0.4, 0.2)), :plant_a_grove, :tickle_a_tree, :change_pace,
  ]
  for wish in wishes {
    world.grant(wish)
    put = world.camera.view()
    pass_seconds(edit world, 1)
    expect open_tree(world).place == most_eaten_tree and world.camera.view() == put
  }
}

const above_a_card = Clearing { top_left: vec2(0.2, 0.1), size: vec2(0.78, 0.3) }

test "the view fits each tree into the clearing, even at the picture's edge, and then goes back" {
  var world = World.new(1)
  (aspect, clearing) = each((1.6, left_of_a_card), (4.0, left_of_a_card), (0.5, above_a_card))
  world.camera.resize(F32(aspect))
  world.clearing = clearing
  for _ in 0..6 { world.grant(:plant_a_grove) }
  var unread = copy world
  for _ in 0..world.savanna.woodland.trees.size {
    world.grant(:read_the_next)
    pass_seconds(edit world, 2)
    extent = acacia.extent(open_tree(world))
    near = world.camera.to_window(extent.top_left) - clearing.top_left
    far = clearing.top_left + clearing.size - world.camera.to_window(extent.bottom_right())
    expect min(min(near.x, near.y), min(far.x, far.y)) > -0.005 and world.camera.is_zoomed_in()
  }

  world.grant(:step_back)
  pass_seconds(edit world, 8)
  while unread.savanna.ticks < world.savanna.ticks { unread.step(0.25) }
  expect (world.camera.view().top_left - unread.camera.view().top_left).length() < 0.01
}

test "when the tree has gone, its diary closes, the view goes back, and the story says why" {
  var world = World.new(1)
  read_at(edit world, old_tree)
  pass_seconds(edit world, death_second + 11)
  world.grant(:zoom(0.8))
  expect open_tree(world).is_dead()
  pass_seconds(edit world, 1)
  expect world.subject == :whole_plain and world.story.line == story.diary_has_gone
  pass_seconds(edit world, 5)
  expect world.camera.view().size.x.is_near(51, 0.01) and world.story.line == story.diary_has_gone
}

test "a sender that has gone isn't read, though a new tree stands in its place" {
  var world = World.new(1)
  read_at(edit world, old_tree)
  sender = open_tree(world).number
  pass_seconds(edit world, death_second + 12)
  tap_at(edit world, stage.project(ground_of(old_tree)))
  read_at(edit world, old_tree)
  expect open_tree(world).diary.leaves.total() == 0 and open_tree(world).diary.warnings.is_empty()

  read_at(edit world, most_eaten_tree)
  world.grant(:read(sender))
  expect open_tree(world).place == most_eaten_tree and world.story.line == story.sender_has_gone
}

test "reading every tree in turn for ten minutes changes nothing in the savanna" {
  set_time_limit(120s)
  var world = World.new(1), unread = World.new(1)
  for _ in 0..600 {
    world.grant(:read_the_next)
    pass_seconds(edit world, 1)
    pass_seconds(edit unread, 1)
  }

  expect world.savanna.woodland == unread.savanna.woodland
  expect world.savanna.herd == unread.savanna.herd
  expect world.savanna.weather == unread.savanna.weather
}

test "the tree that's being read takes a tap through a faint one in front of it" {
  var world = World.new(1), hidden = 0
  for tree in copy world.savanna.woodland.trees {
    at = world.camera.to_window(stage.project(ground_of(tree.place), height: 0.5))
    var unread = copy world, reading = copy world
    unread.grant(:tap(at))
    front = unread.savanna.woodland.trees.first_where(is_just_tickled) else continue
    if front.place == tree.place { continue }
    expect acacia.is_in_front(front, tree) and not acacia.is_in_front(tree, front)
    reading.grant(:read(tree.number))
    reading.grant(:tap(at))
    expect is_just_tickled(open_tree(reading))
    hidden += 1
  }

  expect hidden > 0
}
