// What the page does while a key is held down.
import test_tabs { BrowserTab, css, wait }
import ./looking { hold, open_without_drawing }

with test_tabs

fn story(tab: BrowserTab) -> Text {
  wait(100ms)
  tab.texts(css(".story"))[0]
}

test "holding P plants one grove, and the next press plants another" {
  set_time_limit(12m)
  tab = open_without_drawing()
  hold(tab, "p", 10)
  expect story(tab).contains("springs up")

  // There's room for eleven trees, so it takes four groves to fill the plain.
  for _ in 0..3 {
    tab.press("p")
    expect story(tab).contains("springs up")
  }

  tab.press("p")
  expect story(tab) == "The plain has all the trees that it can hold."
}

test "holding H hurries time from the press on, without a break" {
  set_time_limit(12m)
  tab = open_without_drawing()
  for repeats in 1..=3 {
    expect not is_hurrying(tab)
    tab.key_down("h")
    for _ in 0..repeats {
      expect is_hurrying(tab)
      tab.key_repeat("h")
    }

    expect is_hurrying(tab)
    tab.key_up("h")
    expect is_hurrying(tab)
    tab.press("h")
  }
}

fn is_hurrying(tab: BrowserTab) -> Bool {
  wait(100ms)
  tab.attribute("Hurry time along", "aria-pressed") == "true"
}

test "holding G follows one giraffe, and quick presses each count" {
  set_time_limit(12m)
  tab = open_without_drawing()
  hold(tab, "g", 2)
  wait(100ms)
  expect tab.texts(css("aside h2")) == ["Mosi"]
  for _ in 0..2 { tab.press("g") }
  wait(100ms)
  expect tab.texts(css("aside h2")) == ["Amani"]
}

test "holding Enter on a button presses it once" {
  set_time_limit(12m)
  tab = open_without_drawing()
  tab.focus("Follow a giraffe")
  hold(tab, "enter", 2)
  wait(100ms)
  expect tab.texts(css("aside h2")) == ["Mosi"]
}

test "holding an arrow goes on turning the wind" {
  set_time_limit(12m)
  tab = open_without_drawing()
  hold(tab, "left", 1)
  wait(2s)
  expect tab.is_visible("Wind from the south")
}
