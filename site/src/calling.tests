// Calling a giraffe to the tree that's being read, and what the story says of it.
import test_tabs { css, wait }
import ./helpers/playing { pass_seconds, read_at, world_at }
import ./helpers/tabs { buttons_shown, eaters_shown, open_without_drawing, press_and_wait }
import ./rules/helpers {
  bitter_tree, death_second, jabus_tree, northern_tree, old_tree, quiet_tree, walks_to,
}
import ./rules/kin { Berth, Kin }
import ./rules/plain { Spot }
import ./world { World }

fn reading(place: Spot, second: Int) -> World {
  var world = world_at(second)
  read_at(edit world, place)
  world
}

// Returns the story's line.
fn call(edit world: World, kin: Kin) -> Text {
  world.grant(:call(kin))
  world.story.line
}

test "the story says who's coming, and the diary stays open" {
  var world = reading(old_tree, 15)
  expect call(edit world, :mosi) == "Mosi hears your call, and is coming."
  expect call(edit world, :jabu) == "Jabu is coming, as soon as he has finished eating."
  expect call(edit world, :nia) == "There's no room for Nia at this tree."
  expect world.tree_being_read()?.place == old_tree
}

test "closing the diary doesn't end a call, and with none open there's nothing to call to" {
  var world = reading(old_tree, 15)
  world.grant(:call(:mosi))
  pass_seconds(edit world, 5)
  read_at(edit world, bitter_tree)
  world.grant(:call(:mosi))
  world.grant(:step_back)
  expect call(edit world, :amani) == "Mosi hears your call, and is coming."
  pass_seconds(edit world, 8)
  expect world.savanna.herd[0].activity is :browsing(berth, _, _)
    and berth == Berth { tree: bitter_tree, side: :west }
}

test "a refused call changes nothing but the story" {
  set_time_limit(120s)
  var world = reading(jabus_tree, 15)
  var uncalled = copy world
  expect call(edit world, :jabu) == "Jabu is already there."
  expect call(edit world, :mosi) == "Mosi is already on his way."
  expect call(edit world, :amani) == "There's no room for Amani at this tree."
  expect world.savanna.herd == uncalled.savanna.herd
  pass_seconds(edit world, 600)
  pass_seconds(edit uncalled, 600)
  expect world.savanna.herd == uncalled.savanna.herd
  expect world.savanna.woodland == uncalled.savanna.woodland
  expect world.subject == uncalled.subject and world.camera.view() == uncalled.camera.view()
}

test "a seedling is too young to be called to" {
  var world = reading(old_tree, 15)
  world.grant(:plant_a_grove)
  pass_seconds(edit world, 1)
  read_at(edit world, copy world.savanna.woodland.trees[15].place)
  expect call(edit world, :amani) == "This tree is too young for Amani to eat."
  pass_seconds(edit world, 1)
  expect walks_to(world.savanna, :amani) == quiet_tree
}

test "a dead tree can't be called to" {
  var world = reading(old_tree, death_second + 5)
  expect call(edit world, :jabu) == "This tree has died, and has nothing left for Jabu."
  pass_seconds(edit world, 1)
  expect walks_to(world.savanna, :jabu) == northern_tree
}

test "the story takes back its word if the tree dies before the giraffe has set out" {
  var world = reading(old_tree, death_second - 1)
  expect call(edit world, :nia) == "Nia is coming, as soon as she has finished eating."
  pass_seconds(edit world, 1)
  expect world.story.line == "Nia isn't coming after all, since that tree has nothing left."
}

test "of two calls that lapse together, the story tells only of the shorter giraffe's" {
  var world = reading(Spot { x: -900, y: 3900 }, 15 * 60 + 53)
  for kin in [Kin.zuri, :mosi] { expect call(edit world, kin).contains("is coming") }
  while world.savanna.lapsed.is_empty() { world.step(0.1) }
  expect world.savanna.lapsed == [:mosi, :zuri]
  expect world.story.line == "Zuri isn't coming after all, since that tree has nothing left."
}

test "the story doesn't tell of a lapsed call while another giraffe is being followed" {
  var world = reading(old_tree, death_second - 2)
  expect call(edit world, :nia).contains("is coming")
  world.grant(:follow_the_next)
  while world.savanna.lapsed.is_empty() { world.step(0.1) }
  expect world.savanna.lapsed == [:nia] and world.story.line.starts_with("Old Mosi")
}

test "a called giraffe's row says that it's coming, until it arrives" with test_tabs {
  set_time_limit(12m)
  tab = open_without_drawing()
  for _ in 0..2 { press_and_wait(tab, "r") }
  wait(14.3s)
  expect buttons_shown(tab) == "Call Call Call Call Call Call"
  tab.click("Call Mosi")
  wait(100ms)
  expect tab.is_visible("Mosi hears your call, and is coming.")
  expect buttons_shown(tab) == "Coming Call Call Call Call Call"
  expect tab.attribute("Call Mosi", "aria-description") == "Coming"

  // It's only in this tree's diary, and is still there when that's opened again.
  press_and_wait(tab, "r")
  expect buttons_shown(tab) == "Call Call Call Call Call Call"
  for _ in 0..14 { press_and_wait(tab, "r") }
  wait(15.4s)
  expect buttons_shown(tab) == "Coming Call Call Call Call Call"
  wait(1s)
  expect buttons_shown(tab) == "Call Call Call Call Call Call"
  wait(22s)
  expect eaters_shown(tab) == "Mosi 48/16"
}

test "a refused call leaves its row as it was, even for one that's on its way" with test_tabs {
  set_time_limit(12m)
  tab = open_without_drawing()
  for _ in 0..7 { press_and_wait(tab, "r") }
  wait(13.8s)
  tab.click("Call Mosi")
  wait(100ms)
  expect tab.is_visible("Mosi is already on his way.")
  expect buttons_shown(tab) == "Call Call Call Call Call Call"
}

test "a finger at the edge of a giraffe's button calls that giraffe, and no other" with test_tabs {
  set_time_limit(12m)
  tab = open_without_drawing(has_touch_screen: true)
  press_and_wait(tab, "r")
  for kin in Kin.all {
    box = tab.bounding_box("Call {kin.title}")
    for y in [2.0, box.height - 2.0] {
      tab.finger_down("Call {kin.title}", box.width / 2.0, y)
      tab.finger_up()
      wait(100ms)
      expect tab.has_text(css(".story"), kin.title)
    }
  }
}
