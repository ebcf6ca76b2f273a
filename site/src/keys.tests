// What the keys do, when they're pressed and while they're held.
import test_tabs { BrowserTab, css, wait }
import ./helpers/tabs { hold_key, open_without_drawing }
import ./helpers/twin { share_clearing, twin_after }
import ./rules/kin { Kin }
import ./rules/tree { Tree }
import ./world { World }

with test_tabs

fn story_shown(tab: BrowserTab) -> Text {
  wait(100ms)
  tab.texts(css(".story"))[0]
}

test "holding P plants one grove, and the next press plants another" {
  set_time_limit(12m)
  tab = open_without_drawing()
  var twin = twin_after(500ms)
  hold_key(tab, "p", 10)
  twin.grant(:plant_a_grove)
  expect_in_step(tab, edit twin)
  expect 15 < twin.savanna.woodland.trees.size <= 18

  // The page doesn't count its trees, but it has to fill up at the same press as its twin.
  while not twin.story.line.contains("all the trees that it can hold") {
    tab.press("p")
    twin.grant(:plant_a_grove)
    expect_in_step(tab, edit twin)
  }
}

test "holding H hurries time from the press on, without a break" {
  set_time_limit(12m)
  tab = open_without_drawing()
  for repeats in 1..=3 {
    expect not is_hurrying(tab)
    tab.key_down("h")
    for _ in 0..repeats {
      expect is_hurrying(tab)
      tab.key_repeat("h")
    }

    expect is_hurrying(tab)
    tab.key_up("h")
    expect is_hurrying(tab)
    tab.press("h")
  }
}

fn is_hurrying(tab: BrowserTab) -> Bool {
  wait(100ms)
  tab.attribute("Hurry time along", "aria-pressed") == "true"
}

test "holding G follows one giraffe, and quick presses each count" {
  set_time_limit(12m)
  tab = open_without_drawing()
  hold_key(tab, "g", 2)
  wait(100ms)
  expect tab.texts(css("aside h2")) == ["Mosi"]
  for _ in 0..2 { tab.press("g") }
  wait(100ms)
  expect tab.texts(css("aside h2")) == ["Amani"]
}

test "holding Enter on a button presses it once" {
  set_time_limit(12m)
  tab = open_without_drawing()
  tab.focus("Follow a giraffe")
  hold_key(tab, "enter", 2)
  wait(100ms)
  expect tab.texts(css("aside h2")) == ["Mosi"]
}

test "holding an arrow goes on turning the wind" {
  set_time_limit(12m)
  tab = open_without_drawing()
  hold_key(tab, "left", 1)
  wait(2s)
  expect tab.is_visible("Wind from the south")
}

// Any other key acts once for a press. Esc repeats too, since it's one way to zoom out.
const repeating_keys: [Str; _] = ["left", "right", "up", "down", "plus", "=", "-", "escape"]

const buttons: [(Str, Wish); _] = [
  ("Tickle a tree", :tickle_a_tree),
  ("Follow a giraffe", :follow_the_next),
  ("Read a tree", :read_the_next),
  ("See the whole plain", :step_back),
]

fn figures_of(tree: Tree) -> List<Text> {
  Kin.all.flat_map(
    kin => ["{tree.diary.leaves.eaten_by(kin)}", "{tree.diary.cuts_by(kin)}", "Call"].list()
  )
}

// Lets a frame go by, and compares all that the page says with its twin.
fn expect_in_step(tab: BrowserTab, edit twin: World) {
  twin.step(0.1)
  expect story_shown(tab) == twin.story.line
  expect tab.texts(css(".thoughts h2")).first() == twin.followed().map(kin => copy kin.title)
  expect tab.texts(css(".diary td + td"))
    == (twin.tree_being_read().map(tree => figures_of(tree)) else [])
  expect tab.attribute("Hurry time along", "aria-pressed") == "{twin.is_hurrying}"
  expect tab.is_enabled("See the whole plain")
    == (twin.subject != :whole_plain or twin.camera.is_steered)
}

test "each key acts once for a press, and only those for the wind and the view act again while held" {
  set_time_limit(12m)
  tab = open_without_drawing()
  var twin = twin_after(500ms)
  share_clearing(tab, edit twin)
  for command in commands {
    chord = command.keys.split('+').list().map(key => key.replace("plus", "+"))
    for key in chord { tab.key_down(key) }
    twin.grant(command.id)
    expect_in_step(tab, edit twin)

    // A repeat may only show once something else has changed the story or the view. A real click
    // would bring up the button's tooltip, which takes the next Esc for itself.
    for (label, wish) in buttons {
      if tab.is_disabled(label) { continue }
      tab.fire_event(label, "click")
      twin.grant(wish)
      tab.key_repeat(chord[chord.size - 1])
      if repeating_keys.any(name => command.keys.ends_with(name)) { twin.grant(command.id) }
      expect_in_step(tab, edit twin)
    }

    for key in chord { tab.key_up(key) }
  }
}

test "the keys change how hard the wind blows, and look closer" {
  set_time_limit(12m)
  tab = open_without_drawing()
  expect not tab.is_visible(css(".keys"))
  tab.press("tab")
  expect tab.is_visible(css(".keys"))
  tab.press("up")
  wait(200ms)
  expect tab.has_text(css(".story"), "The wind freshens")
  tab.press("down")
  wait(200ms)
  expect tab.has_text(css(".story"), "The wind drops")

  for key in ["+", "=", "shift+left"] {
    expect tab.is_disabled("See the whole plain")
    tab.press(key)
    wait(200ms)
    expect tab.is_enabled("See the whole plain") and tab.is_visible("Wind from the west")
    tab.press("-")
    wait(200ms)
  }
}
