import test_tabs { BoundingBox, BrowserTab, becomes_true, css, wait }
import ./helpers/boxes { is_inside, windows_at_each_change }
import ./helpers/tabs { eaters_shown, hold_key, open_without_drawing, press_and_wait }
import ./helpers/twin { twin_after }
import ./rules/helpers { bitter_tree, middle_tree, nias_tree, quiet_tree, run_until, tree_at }
import ./rules/savanna { Savanna }
import ./steady { Words }

expect [9, 10, 599, 600, 610, 6459].map(ticks => in_words(ticks)) == [
  "0 seconds",
  "1 second",
  "59 seconds",
  "1 minute",
  "1 minute 1 second",
  "10 minutes 45 seconds",
]

test "a bearing is to the nearest meter and the nearest point" {
  (x, y, words) = each(
    (1250, 0, "13 m to the east"),
    (1249, 30, "12 m to the east"),
    (1000, 414, "11 m to the east"),
    (1000, 415, "11 m to the northeast"),
    (0, 700, "7 m to the north"),
    (-700, 700, "10 m to the northwest"),
    (-700, 1, "7 m to the west"),
    (-700, -1, "7 m to the west"),
    (-415, -1000, "11 m to the southwest"),
    (-414, -1000, "11 m to the south"),
    (700, -700, "10 m to the southeast"),
  )
  expect bearing(Spot { x: 100, y: 2000 }, Spot { x: 100 + x, y: 2000 + y }) == words
}

// The cause and the bearing of each warning that a card would list, some seconds after the opening.
fn notices_at(edit savanna: Savanna, second: Int, place: Spot) -> List<Text> {
  run_until(edit savanna, second)
  Pages.of(tree_at(savanna, place), savanna.herd).notices
    .map(notice => "{notice.cause}, {notice.detail.cut_text("from ").1 else ""}")
}

test "the card lists the last three warnings, newest first" {
  var savanna = Savanna.new(1)
  expect notices_at(edit savanna, 600, middle_tree) == [
    "A tree bitten by Jabu, 13 m to the northwest",
    "A tree bitten by Nia, 16 m to the northeast",
    "A tree bitten by Amani, 33 m to the east",
  ]
}

test "the card tells a false alarm from a true one" {
  var savanna = Savanna.new(1)
  expect notices_at(edit savanna, 0, nias_tree) == []
  savanna.tickle(quiet_tree)
  expect notices_at(edit savanna, 15, nias_tree) == ["A false alarm, 20 m to the west"]
  expect notices_at(edit savanna, 15, bitter_tree)
    == ["A false alarm, 33 m to the west", "A tree bitten by Nia, 13 m to the west"]
}

test "R reads the most eaten tree, and its warning leads to the sender" with test_tabs {
  set_time_limit(12m)
  tab = open_without_drawing()
  press_and_wait(tab, "r")
  expect tab.is_visible("This tree is 45 seconds old.")
  expect tab.texts(css(".diary td:first-child")) == ["Mosi", "Zuri", "Amani", "Jabu", "Nia", "Pip"]
  expect eaters_shown(tab) == "Amani 51/17, Jabu 49/17"
  expect tab.texts(css(".diary li"))
    == ["A tree bitten by Mosi 6 seconds ago, from 15 m to the west"]
  expect not tab.is_visible("No warnings have come.")

  tab.click(css(".diary li button"))
  wait(100ms)
  expect tab.is_visible("No warnings have come.") and tab.count(css(".diary li")) == 0

  // This one is being eaten, and the card keeps up.
  wait(5s)
  diary = twin_after(5.7s).savanna.woodland.trees[6].diary
  expect diary.leaves.eaten_by(:mosi) > 33 and tab.is_visible("This tree is 50 seconds old.")
  expect eaters_shown(tab)
    .starts_with("Mosi {diary.leaves.eaten_by(:mosi)}/{diary.cuts_by(:mosi)},")
}

test "R held down reads one tree, and G, Esc or the card's button closes it" with test_tabs {
  set_time_limit(12m)
  tab = open_without_drawing()
  hold_key(tab, "r", 3)
  wait(100ms)
  expect eaters_shown(tab) == "Amani 51/17, Jabu 49/17"
  press_and_wait(tab, "r")
  expect eaters_shown(tab) == "" and tab.is_visible("No warnings have come.")
  press_and_wait(tab, "g")
  expect tab.texts(css("aside h2")) == ["Mosi"]

  press_and_wait(tab, "r")
  expect tab.texts(css("aside h2")) == ["A tree's diary"]
  press_and_wait(tab, "escape")
  expect tab.count(css("aside")) == 0 and tab.is_disabled("See the whole plain")

  tab.click("Read a tree")
  wait(100ms)
  tab.click("Close the diary")
  wait(100ms)
  expect tab.count(css("aside")) == 0
}

test "a dead tree's card says so, then closes, and its giraffes' cards count its leaves"
    with test_tabs {
  set_time_limit(80m)
  tab = open_without_drawing(has_touch_screen: true)
  for key in ["r", "r", "h"] { tab.press(key) }
  tab.set_frame_rate(5)
  wait(146.8s)
  tab.press("h")
  tab.set_frame_rate(10)
  expect tab.is_visible("This tree has died, 15 minutes 25 seconds old.")
  expect eaters_shown(tab) == "Mosi 57/19, Zuri 66/22, Amani 180/60, Jabu 54/18, Nia 135/44"
  expect becomes_true(12s, () => tab.count(css(".diary")) == 0)
  expect tab.is_visible("The old tree has withered away, and its diary has gone with it.")

  for _ in 0..3 { tab.press("g") }
  wait(100ms)
  expect tab.is_visible("4.6 m tall. 180 of her 1,474 leaves came from trees that have gone.")
  crowded = windows_crowded_by_card(tab)

  for _ in 0..3 { tab.press("g") }
  wait(100ms)
  expect tab.texts(css("aside h2")) == ["Pip"] and not tab.has_text(css("aside"), "have gone")
  crowded_anyway = windows_crowded_by_card(tab)
  expect crowded == crowded_anyway and not crowded.has((320, 568))
}

// Those where a giraffe's card reaches into the 5 m in the middle, which the tallest one would
// fill. It may cover a control in none.
fn windows_crowded_by_card(tab: BrowserTab) -> List<(Int, Int)> {
  var crowded = List<(Int, Int)>()
  for (wide, high) in windows_at_each_change {
    tab.resize(wide, high)
    (window, card) = (tab.bounding_box(css("canvas")), tab.bounding_box(css(".thoughts")))
    expect is_inside(card, window)
    expect not tab.bounding_boxes(css("footer .leaf")).any(leaf => leaf.overlaps(card))
    side = min(window.height, window.width * 1.2) * 5.0 / 12.8
    (x, y) = ((window.width - side) / 2.0, (window.height - side) / 2.0)
    if card.overlaps(BoundingBox { x, y, width: side, height: side }) { crowded.push((wide, high)) }
  }

  crowded
}

test "no age takes more letters than the one that the card keeps room for" {
  ages = List.filled_by(31 * 60, second => in_words(second * ticks_per_second))
  expect ages.map(age => "This tree has died, {age} old.".size).max() == Words.age.longest.size
}
