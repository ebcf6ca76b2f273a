// Which tree's diary is open, and what that does to the view.
import shading { Camera2d, Vec2, vec2 }
import ./picture/acacia
import ./picture/stage { ground_of }
import ./rules/kin { Kin }
import ./rules/plain { Spot }
import ./rules/tree { Tree }
import ./story
import ./touch { Wish }
import ./world { World }

fn pass_seconds(edit world: World, seconds: Int) {
  for _ in 0..seconds * 4 { world.step(0.25) }
}

fn open_tree(world: World) -> Tree { world.tree_being_read() else panic("no diary is open") }

fn open_at(world: World) -> (Int, Int) { (open_tree(world).place.x, open_tree(world).place.y) }

fn read_at(edit world: World, x: Int, y: Int) {
  index = world.savanna.woodland.find(Spot { x, y }) else panic("no tree stands there")
  world.grant(:read(world.savanna.woodland.trees[index].number))
}

fn in_window(world: World, at: Vec2) -> Vec2 {
  (at - world.camera.view().top_left) / world.camera.view().size
}

test "reading starts with the most eaten tree, and goes from west to east and round again" {
  var world = World.new(1), places = List<(Int, Int)>()
  for _ in 0..16 {
    world.grant(:read_the_next)
    places.push(open_at(world))
  }

  expect places == [
    (2150, 1150), (2700, 2900), (-2700, 3000), (-1950, 1350), (-1750, 250), (-1600, 2700),
    (-950, 750), (-900, 3900), (-450, 2000), (250, 150), (450, 3300), (650, 1350), (1500, 450),
    (1500, 2300), (1900, 3950), (2150, 1150),
  ]
}

test "in a steered view, reading starts with the tree in the middle, and goes on from it" {
  var world = World.new(1)
  at = in_window(world, stage.project(vec2(-4.5, 20), height: 3))
  world.grant(:steer(vec2(0.5, 0.5), vec2(0.5, 0.5) - at, 4))
  world.grant(:read_the_next)
  expect open_at(world) == (-450, 2000) and not world.camera.is_steered
  world.grant(:zoom(1.25))
  world.grant(:read_the_next)
  expect open_at(world) == (250, 150)
}

test "reading ends following, and the reverse, and stepping back ends either" {
  var world = World.new(1)
  world.grant(:follow_the_next)
  world.grant(:read_the_next)
  expect world.followed is none and open_at(world) == (2150, 1150)
  world.grant(:follow_the_next)
  expect world.followed == Kin.mosi and world.reading is none
  world.grant(:read_the_next)
  world.grant(:step_back)
  expect not world.has_subject()
}

test "zooming, the wind, planting, tickling and hurrying leave a diary open" {
  var world = World.new(1)
  world.grant(:read_the_next)
  wishes: [Wish; _] = [
    :zoom(2), :zoom(0.01), :steer(vec2(0.2, 0.2), vec2(0.1, 0), 1), :turn_wind(1.0),
    :drag(vec2(0.2, 0.2), vec2(0.4, 0.2)), :plant_a_grove, :tickle_a_tree, :change_pace,
  ]
  for wish in wishes {
    world.grant(wish)
    put = world.camera.view()
    pass_seconds(edit world, 1)
    expect open_at(world) == (2150, 1150) and world.camera.view() == put
  }
}

const left_of_a_card = Camera2d { top_left: vec2(0.1, 0.15), size: vec2(0.5, 0.7) }
const above_a_card = Camera2d { top_left: vec2(0.2, 0.1), size: vec2(0.78, 0.3) }

test "the view fits each tree into the clearing, even at the picture's edge, and then goes back" {
  var world = World.new(1)
  (aspect, clearing) = each((1.6, left_of_a_card), (4.0, left_of_a_card), (0.5, above_a_card))
  world.camera.resize(F32(aspect))
  world.clearing = clearing
  for _ in 0..6 { world.grant(:plant_a_grove) }
  var unread = copy world
  for _ in 0..world.savanna.woodland.trees.size {
    world.grant(:read_the_next)
    pass_seconds(edit world, 2)
    extent = acacia.extent(open_tree(world))
    near = in_window(world, extent.top_left) - clearing.top_left
    far = clearing.top_left + clearing.size - in_window(world, extent.top_left + extent.size)
    expect min(min(near.x, near.y), min(far.x, far.y)) > -0.005 and world.camera.is_zoomed_in()
  }

  world.grant(:step_back)
  pass_seconds(edit world, 8)
  while unread.savanna.ticks < world.savanna.ticks { unread.step(0.25) }
  expect (world.camera.view().top_left - unread.camera.view().top_left).length() < 0.01
}

test "the keys zoom about the tree that's being read, and then tickle it" {
  var world = World.new(1)
  world.clearing = left_of_a_card
  read_at(edit world, 2700, 2900)
  pass_seconds(edit world, 3)
  extent = acacia.extent(open_tree(world))
  world.grant(:zoom(F32(each(0.3, 0.8, 1.25))))
  expect (in_window(world, extent.top_left + extent.size / 2) - vec2(0.35, 0.5)).length() < 0.01
  world.grant(:tickle_a_tree)
  expect open_tree(world).alarm == 50
}

test "when the tree has gone, its diary closes, the view goes back, and the story says why" {
  var world = World.new(1)
  read_at(edit world, 2700, 2900)
  pass_seconds(edit world, 891)
  world.grant(:zoom(0.8))
  expect open_tree(world).is_dead()
  pass_seconds(edit world, 1)
  expect world.reading is none and world.story.line == story.diary_has_gone
  pass_seconds(edit world, 5)
  expect world.camera.view().size.x.is_near(51, 0.01) and world.story.line == story.diary_has_gone
}

test "a sender that has gone isn't read, though a new tree stands in its place" {
  var world = World.new(1)
  read_at(edit world, 2700, 2900)
  sender = open_tree(world).number
  pass_seconds(edit world, 892)
  at = in_window(world, stage.project(ground_of(Spot { x: 2700, y: 2900 })))
  world.grant(:tap(at))
  read_at(edit world, 2700, 2900)
  expect open_tree(world).diary.leaves.total() == 0 and open_tree(world).diary.warnings.is_empty()

  read_at(edit world, 2150, 1150)
  world.grant(:read(sender))
  expect open_at(world) == (2150, 1150) and world.story.line == story.sender_has_gone
}

test "reading every tree in turn for ten minutes changes nothing in the savanna" {
  set_time_limit(120s)
  var world = World.new(1), unread = World.new(1)
  for _ in 0..600 {
    world.grant(:read_the_next)
    pass_seconds(edit world, 1)
    pass_seconds(edit unread, 1)
  }

  expect world.savanna.woodland == unread.savanna.woodland
  expect world.savanna.herd == unread.savanna.herd
  expect world.savanna.weather == unread.savanna.weather
}

test "a hold reads a tree without tickling it, and the rest of that press does nothing" {
  var world = World.new(1)
  at = in_window(world, stage.project(vec2(-17.5, 2.5), height: 0.8))
  for wish in [Wish.press(at), :hold, :drag(at, at - 0.2), :tap(at)] { world.grant(wish) }
  expect open_at(world) == (-1750, 250) and open_tree(world).alarm == 0
  expect world.savanna.weather == World.new(1).savanna.weather

  for wish in [Wish.press(at), :tap(at)] { world.grant(wish) }
  expect open_at(world) == (-1750, 250) and open_tree(world).alarm == 50
}

test "a slow press on the grass or on a giraffe is still a tap" {
  var world = World.new(1)
  grass = in_window(world, stage.project(vec2(-7, 0.5)))
  mosi = in_window(world, world.figures[0].pose(0).to_picture(vec2(0, 0.52)))
  for wish in [Wish.press(grass), :hold, :tap(grass)] { world.grant(wish) }
  expect world.savanna.woodland.trees.size > 15 and world.reading is none
  for wish in [Wish.press(mosi), :hold, :tap(mosi)] { world.grant(wish) }
  expect world.followed == Kin.mosi
}

test "the tree that's being read takes a tap through a faint one in front of it" {
  var world = World.new(1), hidden = 0
  for tree in copy world.savanna.woodland.trees {
    at = in_window(world, stage.project(ground_of(tree.place), height: 0.5))
    var unread = copy world, reading = copy world
    unread.grant(:tap(at))
    front = unread.savanna.woodland.trees.first_where(other => other.alarm == 50) else continue
    if front.place == tree.place { continue }
    expect acacia.is_in_front(front, tree) and not acacia.is_in_front(tree, front)
    reading.grant(:read(tree.number))
    reading.grant(:tap(at))
    expect open_tree(reading).alarm == 50
    hidden += 1
  }

  expect hidden > 0
}
