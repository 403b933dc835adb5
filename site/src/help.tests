import test_tabs { BrowserTab, css, role, wait }

import ./helpers/tabs { open_tablet, open_valley, totals, valley_canvas }

with test_tabs

test "the day waits while the help is read, and the picture says how to go on" {
  tab = open_valley()
  expect tab.has_text(css(".banner"), "let the water go")
  tab.click("Let the water go")
  expect not tab.is_visible(css(".banner"))
  tab.click("Help")
  tab.press("p")
  wait(10s)
  expect tab.is_visible(role(:dialog, "How to play"))
  expect tab.has_text(css(".help"), "Lay a plank.") and tab.has_text(css(".help"), "lift a plank")
  expect tab.has_text(css(".help"), "Slide a plank. Drag its tag")
  tab.click("Got it")
  expect totals(tab) == [700, 0, 0, 700] and tab.has_text(css(".banner"), "Paused")
  wait(500ms)
  tab.click(valley_canvas)
  expect tab.is_visible("Pause")
}

test "holding P down pauses the day, and leaves it paused" {
  tab = open_valley()
  tab.click("Let the water go")
  tab.key_down("p")
  tab.key_repeat("p")
  expect tab.is_visible("Go on")
}

test "a shortcut that's held leaves the day running or stopped as its first press did" {
  set_time_limit(2m)
  tab = open_valley()
  for command in commands {
    // P is tried at dawn, in play and in a pause.
    for _ in 0..3 {
      tab.key_down(command.keys)
      main_button = tab.texts(css(".controls > .primary"))
      for _ in 0..3 {
        tab.key_repeat(command.keys)
        expect tab.texts(css(".controls > .primary")) == main_button
      }

      tab.key_up(command.keys)
    }
  }
}

// Whether the open dialog shows its heading, and the first line under it.
fn shows_its_top(tab: BrowserTab) -> Bool {
  window = tab.bounding_box(css("dialog"))
  (heading, words) = (tab.bounding_box(css("dialog h2")), tab.bounding_boxes(css("dialog p"))[0])
  max(window.y, 0.0) <= heading.y and words.y + 25.0 <= window.y + window.height
}

test "Help opens at How to play, even after it was read to the end" {
  set_time_limit(2m)
  (wide, high, is_touch) = each((844, 390, true), (390, 844, true), (1280, 600, false))
  tab = if is_touch {
    open_tablet(address: "/?valley=2")
  } else {
    open_valley(address: "/?valley=2")
  }

  tab.resize(wide, high)
  for is_again in [false, true] {
    if is_touch { tab.tap("Help") } else { tab.click("Help") }
    wait(500ms)
    expect shows_its_top(tab) and tab.texts(css("dialog h2")) == ["How to play"]
    if is_again { break }
    tab.scroll_by(css("dialog"), 0.0, 2000.0)
    expect not shows_its_top(tab)
    tab.click("Got it")
  }

  tab.press("escape")
  expect tab.count(css("dialog[open]")) == 0
}

test "on any screen, every dialog opens at its top, and Enter closes it" {
  set_time_limit(4m)
  tab = if each(false, true) { open_tablet() } else { open_valley() }
  tab.click("Let the water go")
  for (wide, high) in [(320, 256), (320, 568), (568, 320), (768, 1024), (1280, 600), (1700, 884)] {
    tab.resize(wide, high)
    for button in ["Help", "Start over", "Harvest now", "New valley", "Erase guesses"] {
      tab.click(button)
      expect shows_its_top(tab)
      tab.press("enter")
      expect tab.count(css("dialog[open]")) == 0
    }
  }
}
