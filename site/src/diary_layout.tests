// Whether a diary's card fits the window, and its Call buttons stay put.
import test_tabs { BoundingBox, BrowserTab, becomes_true, css, wait }
import ./helpers/boxes { expect_leaves_to_fit, expect_to_fit, is_inside, windows_at_each_change }
import ./helpers/playing { on_tree, open_tree }
import ./helpers/tabs { buttons_shown, eaters_shown, open_without_drawing, press_and_wait }
import ./helpers/twin { is_under, read_in_both, resize_both, twin_after }
import ./picture/stage { meters }
import ./rules/kin { Kin }
import ./world { World }

with test_tabs

// It covers no control and no crown, and its buttons need no room of their own.
fn expect_card_to_fit(tab: BrowserTab, twin: World) {
  (window, card) = (tab.bounding_box(css("canvas")), tab.bounding_box(css(".diary")))
  leaves = tab.bounding_boxes(css(".leaf"))
  expect_to_fit(leaves, window)

  tree = open_tree(twin)
  for twig in tree.crown.twigs {
    at = on_tree(tree, meters(Int(twig.wild_offset)) * 1.1, meters(twig.height) - 0.3)
    expect twin.camera.shows(at)
  }

  (reach, top) = (meters(tree.crown.radius) + 0.5, meters(tree.crown.height) + 0.3)
  for k in 0..9 {
    at = on_tree(tree, F32(k % 3 - 1) * reach, [1.8, 4.0, top][k / 3])
    expect not is_under(tab, ".diary", twin, at) and not is_under(tab, "header", twin, at)
  }

  names = tab.bounding_boxes(css(".heights text"))
  for k, name in names {
    expect is_inside(name, window) and not leaves.any(leaf => leaf.overlaps(name))
    expect k == 0 or name.y >= names[k - 1].y + 12.9
  }

  expect card.height >= 120.0 and not tab.overflows_horizontally(css(".diary"))
  expect not tab.overflows_horizontally(css(".diary .data-table"))
  expect tab.bounding_boxes(css(".diary tr")).all(line => line.height < 24.0)
}

test "in any window, the card can all be read, and covers no control and no crown" {
  set_time_limit(20m)
  tab = open_without_drawing(has_touch_screen: each(false, true))
  var twin = twin_after(500ms)
  for (wide, high) in windows_at_each_change {
    resize_both(tab, edit twin, wide, high)
    read_in_both(tab, edit twin)
    expect_card_to_fit(tab, twin)
    card = tab.bounding_box(css(".diary"))
    expect is_inside(tab.bounding_box(css(".diary h2")), card)
    tab.scroll_by(css(".diary"), 0.0, 900.0)
    expect is_inside(tab.bounding_box(css(".diary ol")), card)
  }
}

test "in a small window, the keys alone can scroll the card and work it" {
  set_time_limit(12m)
  tab = open_without_drawing()
  tab.resize(320, 568)
  press_and_wait(tab, "r")
  while not tab.is_focused(css(".diary")) { press_and_wait(tab, "tab") }
  expect not is_inside(tab.bounding_box(css(".diary li")), tab.bounding_box(css(".diary")))
  for _ in 0..8 { press_and_wait(tab, "down") }
  expect becomes_true(
    5s,
    () => is_inside(tab.bounding_box(css(".diary li")), tab.bounding_box(css(".diary"))),
  )
  expect tab.has_text(css(".story"), "opens its diary")

  while not tab.is_focused(css(".diary li button")) { press_and_wait(tab, "tab") }
  press_and_wait(tab, "enter")
  expect eaters_shown(tab).starts_with("Mosi") and tab.is_focused(css(".diary"))
  expect is_inside(tab.bounding_box(css(".diary h2")), tab.bounding_box(css(".diary")))

  // A card that fits leaves the arrows to the wind.
  tab.resize(900, 700)
  press_and_wait(tab, "up")
  expect tab.has_text(css(".story"), "The wind freshens")
  press_and_wait(tab, "escape")
  expect tab.count(css(".diary")) == 0
}

test "in the smallest windows, Tab reaches each giraffe's button and Enter works it" {
  set_time_limit(12m)
  tab = open_without_drawing()
  var twin = twin_after(500ms)
  (wide, high) = each((320, 568), (568, 320))
  resize_both(tab, edit twin, wide, high)
  for _ in 0..2 { read_in_both(tab, edit twin) }
  while not tab.is_focused(css(".diary .data-table")) { tab.press("tab") }
  for kin in Kin.all {
    button = "Call {kin.title}"
    tab.press("tab")
    expect tab.is_focused(button)
    expect is_inside(tab.bounding_box(button), tab.bounding_box(css(".diary")))
    press_and_wait(tab, "enter")
    twin.grant(:call(kin))
    expect tab.texts(css(".story")) == [twin.story.line] and tab.is_focused(button)
    twin.step(0.1)
    expect_card_to_fit(tab, twin)
  }

  expect buttons_shown(tab) == "Coming Coming Call Call Call Call"
}

fn call_buttons(tab: BrowserTab) -> List<BoundingBox> { tab.bounding_boxes(css(".diary .call")) }

// A card that's scrolled to its end is the touchiest, since its rows drop if anything gives it
// room.
fn scroll_to_end(tab: BrowserTab) -> List<BoundingBox> {
  tab.scroll_by(css(".diary"), 0.0, 900.0)
  call_buttons(tab)
}

fn expect_steady(tab: BrowserTab, buttons: [BoundingBox]) {
  expect call_buttons(tab) == buttons
  expect_leaves_to_fit(tab)

  // Words that outgrew their room would lie over their neighbors.
  rooms = tab.bounding_boxes(css(".steady"))
  for k, words in tab.bounding_boxes(css(".steady > span")) {
    expect words.height <= rooms[k].height
  }
}

test "two taps on one spot of a scrolled card call one giraffe" {
  set_time_limit(12m)
  tab = open_without_drawing(has_touch_screen: true)
  (wide, high) = each((390, 664), (320, 568))
  tab.resize(wide, high)
  press_and_wait(tab, "r")
  tab.scroll_by(css(".diary"), 0.0, 900.0)
  (card, box) = (tab.bounding_box(css(".diary")), tab.bounding_box("Call Pip"))
  (x, y) = (box.x + box.width / 2.0 - card.x, box.y + box.height / 2.0 - card.y)
  for _ in 0..2 {
    tab.finger_down(css(".diary"), x, y)
    tab.finger_up()
    wait(1s)
  }

  expect tab.texts(css(".story")) == ["Pip is already on his way."]
  expect buttons_shown(tab) == "Call Call Call Call Call Coming"
}

test "a button that's left alone for five minutes never moves" {
  set_time_limit(25m)
  tab = open_without_drawing()
  tab.resize(568, 320)
  press_and_wait(tab, "r")
  tab.set_frame_rate(4)
  box = tab.bounding_box("Call Zuri")
  for _ in 0..60 {
    wait(5s)
    expect tab.bounding_box("Call Zuri") == box
  }
}

test "in any window, the buttons stay put whatever the story says, and while there's no GPU" {
  set_time_limit(20m)
  tab = open_without_drawing(has_touch_screen: each(false, true))
  for (wide, high) in windows_at_each_change {
    tab.resize(wide, high)
    press_and_wait(tab, "r")
    buttons = scroll_to_end(tab)
    for key in ["left", "up", "t", "p"] {
      press_and_wait(tab, key)
      expect_steady(tab, buttons)
    }

    for kin in [Kin.pip, :pip, :amani] {
      tab.fire_event("Call {kin.title}", "click")
      wait(100ms)
      expect_steady(tab, buttons)
    }
  }

  tab.resize(320, 568)
  buttons = scroll_to_end(tab)
  tab.lose_gpu(missing_for: 3s)
  expect becomes_true(5s, () => tab.is_visible("This page needs WebGPU."))
  expect call_buttons(tab) == buttons
}

test "the buttons stay put all through a tree's life, as it's eaten, is warned and dies" {
  set_time_limit(25m)
  tab = open_without_drawing(has_touch_screen: true)
  (wide, high) = each((320, 568), (568, 320))
  tab.resize(wide, high)
  for key in ["r", "r", "h"] { press_and_wait(tab, key) }
  tab.set_frame_rate(4)
  var buttons = List<BoundingBox>()
  for second in 0..147 {
    // The viewer keeps up with the warnings, and has the herd eat here as often as it will.
    if second % 10 == 0 { buttons = scroll_to_end(tab) }
    tab.fire_event("Call {Kin.all[second % 6].title}", "click")
    wait(1s)
    expect_steady(tab, buttons)
  }

  expect tab.has_text(css(".diary"), "This tree has died") and tab.count(css(".diary li")) == 3
}
