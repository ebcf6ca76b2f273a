import test_tabs { BoundingBox, BrowserTab, becomes_true, css, wait }
import ./helpers/boxes { expect_leaves_to_fit, expect_to_fit, is_inside }
import ./helpers/playing { on_tree, open_tree }
import ./helpers/tabs {
  buttons_shown, eaters_shown, hold_key, open_without_drawing, press_and_wait,
}
import ./helpers/twin { is_under, read_in_both, resize_both, twin_after }
import ./picture/stage { meters }
import ./rules/helpers { bitter_tree, middle_tree, nias_tree, quiet_tree, run_until, tree_at }
import ./rules/savanna { Savanna }
import ./world { World }

expect [9, 10, 599, 600, 610, 6459].map(ticks => in_words(ticks)) == [
  "0 seconds",
  "1 second",
  "59 seconds",
  "1 minute",
  "1 minute 1 second",
  "10 minutes 45 seconds",
]

test "a bearing is to the nearest meter and the nearest point" {
  (x, y, words) = each(
    (1250, 0, "13 m to the east"),
    (1249, 30, "12 m to the east"),
    (1000, 414, "11 m to the east"),
    (1000, 415, "11 m to the northeast"),
    (0, 700, "7 m to the north"),
    (-700, 700, "10 m to the northwest"),
    (-700, 1, "7 m to the west"),
    (-700, -1, "7 m to the west"),
    (-415, -1000, "11 m to the southwest"),
    (-414, -1000, "11 m to the south"),
    (700, -700, "10 m to the southeast"),
  )
  expect bearing(Spot { x: 100, y: 2000 }, Spot { x: 100 + x, y: 2000 + y }) == words
}

// The cause and the bearing of each warning that a card would list, some seconds after the opening.
fn notices_at(edit savanna: Savanna, second: Int, place: Spot) -> List<Text> {
  run_until(edit savanna, second)
  Pages.of(tree_at(savanna, place), savanna.herd).notices
    .map(notice => "{notice.cause}, {notice.detail.cut_text("from ").1 else ""}")
}

test "the card lists the last three warnings, newest first" {
  var savanna = Savanna.new(1)
  expect notices_at(edit savanna, 600, middle_tree) == [
    "A tree bitten by Jabu, 13 m to the northwest",
    "A tree bitten by Nia, 16 m to the northeast",
    "A tree bitten by Amani, 33 m to the east",
  ]
}

test "the card tells a false alarm from a true one" {
  var savanna = Savanna.new(1)
  expect notices_at(edit savanna, 0, nias_tree) == []
  savanna.tickle(quiet_tree)
  expect notices_at(edit savanna, 15, nias_tree) == ["A false alarm, 20 m to the west"]
  expect notices_at(edit savanna, 15, bitter_tree)
    == ["A false alarm, 33 m to the west", "A tree bitten by Nia, 13 m to the west"]
}

test "R reads the most eaten tree, and its warning leads to the sender" with test_tabs {
  set_time_limit(12m)
  tab = open_without_drawing()
  press_and_wait(tab, "r")
  expect tab.is_visible("This tree is 45 seconds old.")
  expect tab.texts(css(".diary td:first-child")) == ["Mosi", "Zuri", "Amani", "Jabu", "Nia", "Pip"]
  expect eaters_shown(tab) == "Amani 51/17, Jabu 49/17"
  expect tab.texts(css(".diary li"))
    == ["A tree bitten by Mosi 6 seconds ago, from 15 m to the west"]
  expect not tab.is_visible("No warnings have come.")

  tab.click(css(".diary li button"))
  wait(100ms)
  expect tab.is_visible("No warnings have come.") and tab.count(css(".diary li")) == 0

  // This one is being eaten, and the card keeps up.
  wait(5s)
  diary = twin_after(5.7s).savanna.woodland.trees[6].diary
  expect diary.leaves.eaten_by(:mosi) > 33 and tab.is_visible("This tree is 50 seconds old.")
  expect eaters_shown(tab)
    .starts_with("Mosi {diary.leaves.eaten_by(:mosi)}/{diary.cuts_by(:mosi)},")
}

test "R held down reads one tree, and G, Esc or the card's button closes it" with test_tabs {
  set_time_limit(12m)
  tab = open_without_drawing()
  hold_key(tab, "r", 3)
  wait(100ms)
  expect eaters_shown(tab) == "Amani 51/17, Jabu 49/17"
  press_and_wait(tab, "r")
  expect eaters_shown(tab) == "" and tab.is_visible("No warnings have come.")
  press_and_wait(tab, "g")
  expect tab.texts(css("aside h2")) == ["Mosi"]

  press_and_wait(tab, "r")
  expect tab.texts(css("aside h2")) == ["A tree's diary"]
  press_and_wait(tab, "escape")
  expect tab.count(css("aside")) == 0 and tab.is_disabled("See the whole plain")

  tab.click("Read a tree")
  wait(100ms)
  tab.click("Close the diary")
  wait(100ms)
  expect tab.count(css("aside")) == 0
}

test "a called giraffe's row says that it's coming, until it arrives" with test_tabs {
  set_time_limit(12m)
  tab = open_without_drawing()
  for _ in 0..2 { press_and_wait(tab, "r") }
  wait(14.3s)
  expect buttons_shown(tab) == "Call Call Call Call Call Call"
  tab.click("Call Mosi")
  wait(100ms)
  expect tab.is_visible("Mosi hears your call, and is coming.")
  expect buttons_shown(tab) == "Coming Call Call Call Call Call"
  expect tab.attribute("Call Mosi", "aria-description") == "Coming"

  // It's only in this tree's diary, and is still there when that's opened again.
  press_and_wait(tab, "r")
  expect buttons_shown(tab) == "Call Call Call Call Call Call"
  for _ in 0..14 { press_and_wait(tab, "r") }
  wait(15.4s)
  expect buttons_shown(tab) == "Coming Call Call Call Call Call"
  wait(1s)
  expect buttons_shown(tab) == "Call Call Call Call Call Call"
  wait(22s)
  expect eaters_shown(tab) == "Mosi 48/16"
}

test "a refused call leaves its row as it was, even for one that's on its way" with test_tabs {
  set_time_limit(12m)
  tab = open_without_drawing()
  for _ in 0..7 { press_and_wait(tab, "r") }
  wait(13.8s)
  tab.click("Call Mosi")
  wait(100ms)
  expect tab.is_visible("Mosi is already on his way.")
  expect buttons_shown(tab) == "Call Call Call Call Call Call"
}

test "in a small window, the keys alone can scroll the card and work it" with test_tabs {
  set_time_limit(12m)
  tab = open_without_drawing()
  tab.resize(320, 568)
  press_and_wait(tab, "r")
  while not tab.is_focused(css(".diary")) { press_and_wait(tab, "tab") }
  expect not is_inside(tab.bounding_box(css(".diary li")), tab.bounding_box(css(".diary")))
  for _ in 0..8 { press_and_wait(tab, "down") }
  expect becomes_true(
    5s,
    () => is_inside(tab.bounding_box(css(".diary li")), tab.bounding_box(css(".diary"))),
  )
  expect tab.has_text(css(".story"), "opens its diary")

  while not tab.is_focused(css(".diary li button")) { press_and_wait(tab, "tab") }
  press_and_wait(tab, "enter")
  expect eaters_shown(tab).starts_with("Mosi") and tab.is_focused(css(".diary"))
  expect is_inside(tab.bounding_box(css(".diary h2")), tab.bounding_box(css(".diary")))

  // A card that fits leaves the arrows to the wind.
  tab.resize(900, 700)
  press_and_wait(tab, "up")
  expect tab.has_text(css(".story"), "The wind freshens")
  press_and_wait(tab, "escape")
  expect tab.count(css(".diary")) == 0
}

// It covers no control and no crown, and its buttons need no room of their own.
fn expect_card_to_fit(tab: BrowserTab, twin: World) {
  (window, card) = (tab.bounding_box(css("canvas")), tab.bounding_box(css(".diary")))
  leaves = tab.bounding_boxes(css(".leaf"))
  expect_to_fit(leaves, window)

  tree = open_tree(twin)
  for twig in tree.crown.twigs {
    at = on_tree(tree, meters(Int(twig.wild_offset)) * 1.1, meters(twig.height) - 0.3)
    expect twin.camera.shows(at)
  }

  (reach, top) = (meters(tree.crown.radius) + 0.5, meters(tree.crown.height) + 0.3)
  for k in 0..9 {
    at = on_tree(tree, F32(k % 3 - 1) * reach, [1.8, 4.0, top][k / 3])
    expect not is_under(tab, ".diary", twin, at) and not is_under(tab, "header", twin, at)
  }

  names = tab.bounding_boxes(css(".heights text"))
  for k, name in names {
    expect is_inside(name, window) and not leaves.any(leaf => leaf.overlaps(name))
    expect k == 0 or name.y >= names[k - 1].y + 12.9
  }

  expect card.height >= 120.0 and not tab.overflows_horizontally(css(".diary"))
  expect not tab.overflows_horizontally(css(".diary .data-table"))
  expect tab.bounding_boxes(css(".diary tr")).all(line => line.height < 24.0)
}

test "in the smallest windows, Tab reaches each giraffe's button and Enter works it"
    with test_tabs {
  set_time_limit(12m)
  tab = open_without_drawing()
  var twin = twin_after(500ms)
  (wide, high) = each((320, 568), (568, 320))
  resize_both(tab, edit twin, wide, high)
  for _ in 0..2 { read_in_both(tab, edit twin) }
  while not tab.is_focused(css(".diary .data-table")) { tab.press("tab") }
  for kin in Kin.all {
    button = "Call {kin.title}"
    tab.press("tab")
    expect tab.is_focused(button)
    expect is_inside(tab.bounding_box(button), tab.bounding_box(css(".diary")))
    press_and_wait(tab, "enter")
    twin.grant(:call(kin))
    expect tab.texts(css(".story")) == [twin.story.line] and tab.is_focused(button)
    twin.step(0.1)
    expect_card_to_fit(tab, twin)
  }

  expect buttons_shown(tab) == "Coming Coming Call Call Call Call"
}

test "a finger at the edge of a giraffe's button calls that giraffe, and no other" with test_tabs {
  set_time_limit(12m)
  tab = open_without_drawing(has_touch_screen: true)
  press_and_wait(tab, "r")
  for kin in Kin.all {
    box = tab.bounding_box("Call {kin.title}")
    for y in [2.0, box.height - 2.0] {
      tab.finger_down("Call {kin.title}", box.width / 2.0, y)
      tab.finger_up()
      wait(100ms)
      expect tab.has_text(css(".story"), kin.title)
    }
  }
}

test "two taps on one spot of a scrolled card call one giraffe" with test_tabs {
  set_time_limit(12m)
  tab = open_without_drawing(has_touch_screen: true)
  (wide, high) = each((390, 664), (320, 568))
  tab.resize(wide, high)
  press_and_wait(tab, "r")
  tab.scroll_by(css(".diary"), 0.0, 900.0)
  (card, box) = (tab.bounding_box(css(".diary")), tab.bounding_box("Call Pip"))
  (x, y) = (box.x + box.width / 2.0 - card.x, box.y + box.height / 2.0 - card.y)
  for _ in 0..2 {
    tab.finger_down(css(".diary"), x, y)
    tab.finger_up()
    wait(1s)
  }

  expect tab.texts(css(".story")) == ["Pip is already on his way."]
  expect buttons_shown(tab) == "Call Call Call Call Call Coming"
}

test "a button that's left alone for five minutes never moves" with test_tabs {
  set_time_limit(25m)
  tab = open_without_drawing()
  tab.resize(568, 320)
  press_and_wait(tab, "r")
  tab.set_frame_rate(4)
  box = tab.bounding_box("Call Zuri")
  for _ in 0..60 {
    wait(5s)
    expect tab.bounding_box("Call Zuri") == box
  }
}

// The smallest, some large ones, and those on each side of a change in the styles.
const windows: [(Int, Int); _] = [
  (320, 568), (320, 641), (320, 1200), (390, 664), (568, 320), (568, 568), (569, 568), (667, 331),
  (704, 512), (704, 513), (705, 513), (768, 1024), (844, 390), (1280, 620), (1920, 320),
]

test "in any window, the card can all be read, and covers no control and no crown" with test_tabs {
  set_time_limit(20m)
  tab = open_without_drawing(has_touch_screen: each(false, true))
  var twin = twin_after(500ms)
  for (wide, high) in windows {
    resize_both(tab, edit twin, wide, high)
    read_in_both(tab, edit twin)
    expect_card_to_fit(tab, twin)
    card = tab.bounding_box(css(".diary"))
    expect is_inside(tab.bounding_box(css(".diary h2")), card)
    tab.scroll_by(css(".diary"), 0.0, 900.0)
    expect is_inside(tab.bounding_box(css(".diary ol")), card)
  }
}

fn call_buttons(tab: BrowserTab) -> List<BoundingBox> { tab.bounding_boxes(css(".diary .call")) }

// A card that's scrolled to its end is the touchiest, since its rows drop if anything gives it
// room.
fn scroll_to_end(tab: BrowserTab) -> List<BoundingBox> {
  tab.scroll_by(css(".diary"), 0.0, 900.0)
  call_buttons(tab)
}

fn expect_steady(tab: BrowserTab, buttons: [BoundingBox]) {
  expect call_buttons(tab) == buttons
  expect_leaves_to_fit(tab)

  // Words that outgrew their room would lie over their neighbors.
  rooms = tab.bounding_boxes(css("[data-longest]"))
  for k, words in tab.bounding_boxes(css("[data-longest] > *")) {
    expect words.height <= rooms[k].height
  }
}

test "in any window, the buttons stay put whatever the story says, and while there's no GPU"
    with test_tabs {
  set_time_limit(20m)
  tab = open_without_drawing(has_touch_screen: each(false, true))
  for (wide, high) in windows {
    tab.resize(wide, high)
    press_and_wait(tab, "r")
    buttons = scroll_to_end(tab)
    for key in ["left", "up", "t", "p"] {
      press_and_wait(tab, key)
      expect_steady(tab, buttons)
    }

    for kin in [Kin.pip, :pip, :amani] {
      tab.fire_event("Call {kin.title}", "click")
      wait(100ms)
      expect_steady(tab, buttons)
    }
  }

  tab.resize(320, 568)
  buttons = scroll_to_end(tab)
  tab.lose_gpu(missing_for: 3s)
  expect becomes_true(5s, () => tab.is_visible("This page needs WebGPU."))
  expect call_buttons(tab) == buttons
}

test "the buttons stay put all through a tree's life, as it's eaten, is warned and dies"
    with test_tabs {
  set_time_limit(25m)
  tab = open_without_drawing(has_touch_screen: true)
  (wide, high) = each((320, 568), (568, 320))
  tab.resize(wide, high)
  for key in ["r", "r", "h"] { press_and_wait(tab, key) }
  tab.set_frame_rate(4)
  var buttons = List<BoundingBox>()
  for second in 0..147 {
    // The viewer keeps up with the warnings, and has the herd eat here as often as it will.
    if second % 10 == 0 { buttons = scroll_to_end(tab) }
    tab.fire_event("Call {Kin.all[second % 6].title}", "click")
    wait(1s)
    expect_steady(tab, buttons)
  }

  expect tab.has_text(css(".diary"), "This tree has died") and tab.count(css(".diary li")) == 3
}

test "a dead tree's card says so, then closes, and its giraffes' cards count its leaves"
    with test_tabs {
  set_time_limit(20m)
  tab = open_without_drawing(has_touch_screen: true)
  for key in ["r", "r", "h"] { tab.press(key) }
  tab.set_frame_rate(5)
  wait(146.8s)
  tab.press("h")
  tab.set_frame_rate(10)
  expect tab.is_visible("This tree has died, 15 minutes 25 seconds old.")
  expect eaters_shown(tab) == "Mosi 57/19, Zuri 66/22, Amani 180/60, Jabu 54/18, Nia 135/44"
  expect becomes_true(12s, () => tab.count(css(".diary")) == 0)
  expect tab.is_visible("The old tree has withered away, and its diary has gone with it.")

  for _ in 0..3 { tab.press("g") }
  wait(100ms)
  expect tab.is_visible("4.6 m tall. 180 of her 1,474 leaves came from trees that have gone.")
  crowded = windows_crowded_by_card(tab)

  for _ in 0..3 { tab.press("g") }
  wait(100ms)
  expect tab.texts(css("aside h2")) == ["Pip"] and not tab.has_text(css("aside"), "have gone")
  crowded_anyway = windows_crowded_by_card(tab)
  expect crowded == crowded_anyway and not crowded.has((320, 568))
}

// Those where a giraffe's card reaches into the 5 m in the middle, which the tallest one would
// fill. It may cover a control in none.
fn windows_crowded_by_card(tab: BrowserTab) -> List<(Int, Int)> {
  var crowded = List<(Int, Int)>()
  for (wide, high) in windows {
    tab.resize(wide, high)
    (window, card) = (tab.bounding_box(css("canvas")), tab.bounding_box(css(".thoughts")))
    expect is_inside(card, window)
    expect not tab.bounding_boxes(css("footer .leaf")).any(leaf => leaf.overlaps(card))
    side = min(window.height, window.width * 1.2) * 5.0 / 12.8
    (x, y) = ((window.width - side) / 2.0, (window.height - side) / 2.0)
    if card.overlaps(BoundingBox { x, y, width: side, height: side }) { crowded.push((wide, high)) }
  }

  crowded
}
