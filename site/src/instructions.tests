// Whether a newcomer can find out what to do.
import test_tabs { BrowserTab, css, wait }
import ./looking { open_without_drawing }

with test_tabs

const instructions = "Drag to turn the wind. Tap a tree to tickle it, the grass to plant a grove, or a giraffe to follow it."

// How many of the instructions and the legend's three colors are on show.
fn shown(tab: BrowserTab) -> Int {
  [instructions, "sweet", "warned", "bitter"].count(words => tab.is_visible(words))
}

test "in a short window, one tap shows the instructions and the legend, and touches nothing else" {
  set_time_limit(12m)
  tab = open_without_drawing()
  for (wide, high) in [(844, 390), (568, 320), (1280, 500)] {
    tab.resize(wide, high)
    expect shown(tab) == 4 or tab.is_visible("How to play")
    tab.tap("How to play")
    wait(1s)
    expect shown(tab) == 4
    tab.tap("How to play")
    wait(1s)
    expect shown(tab) == 0 and tab.is_visible("Wind from the west")
    expect tab.has_text(css(".story"), "so the giraffes walk into the wind")
  }

  tab.resize(568, 320)
  tab.tap("How to play")
  tab.tap("Turn the wind left")
  tab.tap("Plant a grove")
  wait(2s)
  expect tab.is_visible("Wind from the southwest") and tab.has_text(css(".story"), "springs up")
  expect shown(tab) == 4
}
