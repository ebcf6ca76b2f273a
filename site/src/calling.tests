// Calling a giraffe to the tree that's being read, and what the story says of it.
import ./rules/kin { Berth, Kin }
import ./rules/plain { Spot }
import ./world { World }

const far_tree = Spot { x: 2700, y: 2900 }

fn pass_seconds(edit world: World, seconds: Int) {
  for _ in 0..seconds * 4 { world.step(0.25) }
}

fn read_at(edit world: World, place: Spot) {
  index = world.savanna.woodland.find(place) else panic("no tree stands there")
  world.grant(:read(world.savanna.woodland.trees[index].number))
}

fn reading(place: Spot, second: Int) -> World {
  var world = World.new(1)
  pass_seconds(edit world, second)
  read_at(edit world, place)
  world
}

// Returns the story's line.
fn call(edit world: World, kin: Kin) -> Text {
  world.grant(:call(kin))
  world.story.line
}

fn walks_to(world: World, kin: Kin) -> Spot? {
  if world.savanna.herd[Int(kin)].activity is :walking(berth) { berth.tree } else { none }
}

test "the story says who's coming, and the diary stays open" {
  var world = reading(far_tree, 15)
  expect call(edit world, :mosi) == "Mosi hears your call, and is coming."
  expect call(edit world, :jabu) == "Jabu is coming, as soon as he has finished eating."
  expect call(edit world, :nia) == "There's no room for Nia at this tree."
  expect world.tree_being_read()?.place == far_tree
}

test "closing the diary doesn't end a call, and with none open there's nothing to call to" {
  var world = reading(far_tree, 15)
  bitter_tree = Spot { x: 1500, y: 450 }
  world.grant(:call(:mosi))
  pass_seconds(edit world, 5)
  read_at(edit world, bitter_tree)
  world.grant(:call(:mosi))
  world.grant(:step_back)
  expect call(edit world, :amani) == "Mosi hears your call, and is coming."
  pass_seconds(edit world, 8)
  expect world.savanna.herd[0].activity is :browsing(berth, _, _)
    and berth == Berth { tree: bitter_tree, side: :west }
}

test "a refused call changes nothing but the story" {
  set_time_limit(120s)
  var world = reading(Spot { x: -950, y: 750 }, 15)
  var uncalled = copy world
  expect call(edit world, :jabu) == "Jabu is already there."
  expect call(edit world, :mosi) == "Mosi is already on his way."
  expect call(edit world, :amani) == "There's no room for Amani at this tree."
  expect world.savanna.herd == uncalled.savanna.herd
  pass_seconds(edit world, 600)
  pass_seconds(edit uncalled, 600)
  expect world.savanna.herd == uncalled.savanna.herd
  expect world.savanna.woodland == uncalled.savanna.woodland
  expect world.reading == uncalled.reading and world.camera.view() == uncalled.camera.view()
}

test "a seedling is too young to be called to" {
  var world = reading(far_tree, 15)
  world.grant(:plant_a_grove)
  pass_seconds(edit world, 1)
  read_at(edit world, copy world.savanna.woodland.trees[15].place)
  expect call(edit world, :amani) == "This tree is too young for Amani to eat."
  pass_seconds(edit world, 1)
  expect walks_to(world, :amani) == Spot { x: -1750, y: 250 }
}

test "a dead tree can't be called to" {
  var world = reading(far_tree, 14 * 60 + 45)
  expect call(edit world, :jabu) == "This tree has died, and has nothing left for Jabu."
  pass_seconds(edit world, 1)
  expect walks_to(world, :jabu) == Spot { x: 1900, y: 3950 }
}

test "the story takes back its word if the tree dies before the giraffe has set out" {
  var world = reading(far_tree, 14 * 60 + 39)
  expect call(edit world, :nia) == "Nia is coming, as soon as she has finished eating."
  pass_seconds(edit world, 1)
  expect world.story.line == "Nia isn't coming after all, since that tree has nothing left."
}

test "of two calls that lapse together, the story tells only of the shorter giraffe's" {
  var world = reading(Spot { x: -900, y: 3900 }, 15 * 60 + 53)
  for kin in [Kin.zuri, :mosi] { expect call(edit world, kin).contains("is coming") }
  while world.savanna.lapsed.is_empty() { world.step(0.1) }
  expect world.savanna.lapsed == [:mosi, :zuri]
  expect world.story.line == "Zuri isn't coming after all, since that tree has nothing left."
}

test "the story doesn't tell of a lapsed call while another giraffe is being followed" {
  var world = reading(far_tree, 14 * 60 + 38)
  expect call(edit world, :nia).contains("is coming")
  world.grant(:follow_the_next)
  while world.savanna.lapsed.is_empty() { world.step(0.1) }
  expect world.savanna.lapsed == [:nia] and world.story.line.starts_with("Old Mosi")
}
