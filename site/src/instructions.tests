// Whether a newcomer can find out what to do.
import test_tabs { BrowserTab, css, wait }
import ./helpers/boxes { expect_leaves_to_fit, expect_to_fit }
import ./helpers/tabs { open_without_drawing }

with test_tabs

const instructions = "Drag to turn the wind. Tap a tree to tickle it, the grass to plant a grove, or a giraffe to follow it. Hold a tree to read its diary."

// How many of the instructions and the legend's three colors are on show.
fn shown(tab: BrowserTab) -> Int {
  [instructions, "sweet", "warned", "bitter"].count(words => tab.is_visible(words))
}

test "in a short window, one tap shows the instructions and the legend, and touches nothing else" {
  set_time_limit(12m)
  tab = open_without_drawing()
  for (wide, high) in [(844, 390), (568, 320), (1280, 500)] {
    tab.resize(wide, high)
    expect shown(tab) == 4 or tab.is_visible("How to play")
    tab.tap("How to play")
    wait(1s)
    expect shown(tab) == 4
    tab.tap("How to play")
    wait(1s)
    expect shown(tab) == 0 and tab.is_visible("Wind from the west")
    expect tab.has_text(css(".story"), "so the giraffes walk into the wind")
  }

  tab.resize(568, 320)
  tab.tap("How to play")
  tab.tap("Turn the wind left")
  tab.tap("Plant a grove")
  wait(2s)
  expect tab.is_visible("Wind from the southwest") and tab.has_text(css(".story"), "springs up")
  expect shown(tab) == 4
}

type Hand = finger | mouse | keyboard

fn press_button(tab: BrowserTab, hand: Hand) {
  match hand {
    :finger => tab.tap("How to play")
    :mouse => tab.click("How to play")
    :keyboard => tab.press_in("How to play", "enter")
  }
}

// A button shrinks a little while it's pressed, but its middle stays put.
fn middle_of_button(tab: BrowserTab) -> (F64, F64) {
  box = tab.bounding_box("How to play")
  ((box.x + box.width / 2.0).round(), (box.y + box.height / 2.0).round())
}

fn expect_readable(tab: BrowserTab) {
  expect shown(tab) == 4 and not tab.overflows_horizontally(css("header"))
  expect_leaves_to_fit(tab)
  parts = tab.bounding_boxes(css("header :is(h1, button, p, li)"))
  expect_to_fit(parts, tab.bounding_box(css("header")))
}

// The sizes are the smallest, some large ones, and those on each side of a change in the styles.
// A touch screen has larger buttons, and the keyboard brings up more instructions.
test "in any window and by any hand, the instructions can be read, fit, and cover nothing" {
  set_time_limit(20m)
  hand = each(Hand.finger, Hand.mouse, Hand.keyboard)
  tab = open_without_drawing(has_touch_screen: hand != :mouse)
  if hand == :keyboard { tab.press("tab") }
  for wide in [320, 568, 704, 705, 1280] {
    for high in [320, 390, 512, 513, 568, 900] {
      if wide < 568 and high < 568 { continue }
      tab.resize(wide, high)
      if not tab.is_visible("How to play") {
        expect_readable(tab)
        continue
      }

      middle = middle_of_button(tab)
      expect shown(tab) == 0 and tab.attribute("How to play", "aria-expanded") == "false"
      press_button(tab, hand)
      expect_readable(tab)
      expect middle_of_button(tab) == middle
      expect tab.attribute("How to play", "aria-expanded") == "true"
      press_button(tab, hand)
    }
  }

  wait(1s)
  expect tab.is_visible("Wind from the west")
  expect tab.has_text(css(".story"), "so the giraffes walk into the wind")
}

test "a short window puts the instructions away while a giraffe is followed" {
  set_time_limit(12m)
  tab = open_without_drawing()
  tab.resize(844, 390)
  tab.press_in("How to play", "space")
  tab.press("g")
  wait(100ms)
  expect shown(tab) == 0 and not tab.is_visible("How to play")
  tab.press("escape")
  wait(100ms)
  expect shown(tab) == 4 and tab.is_visible("How to play")
}

test "while a diary is open, the instructions can still be read, and don't meet its card" {
  set_time_limit(12m)
  tab = open_without_drawing(has_touch_screen: true)
  tab.press("r")
  wait(100ms)
  for (wide, high) in [(320, 568), (568, 320), (568, 568), (705, 513), (1280, 900)] {
    tab.resize(wide, high)
    expect shown(tab) == 0
    press_button(tab, :keyboard)
    expect_readable(tab)
    expect tab.is_visible(css(".keys")) and tab.is_visible(css(".diary"))
    press_button(tab, :keyboard)
  }
}
