import test_tabs { css, role, wait }

import ./looking { figures, open_valley }

with test_tabs

test "the day waits while the help is read, and the picture says how to go on" {
  tab = open_valley()
  expect tab.has_text(css(".banner"), "let the water go")
  tab.click("Let the water go")
  expect not tab.is_visible(css(".banner"))
  tab.click("Help")
  tab.press("p")
  wait(10s)
  expect tab.is_visible(role(:dialog, "How to play"))
  expect tab.has_text(css(".help"), "Lay a plank.") and tab.has_text(css(".help"), "lift a plank")
  expect tab.has_text(css(".help"), "Slide a plank. Drag its tag")
  tab.click("Got it")
  expect figures(tab, ".accounts b") == [700, 0, 0, 700] and tab.has_text(css(".banner"), "Paused")
  wait(500ms)
  tab.click(css("#valley"))
  expect tab.is_visible("Pause")
}

test "holding P down pauses the day, and leaves it paused" {
  tab = open_valley()
  tab.click("Let the water go")
  tab.key_down("p")
  tab.key_repeat("p")
  expect tab.is_visible("Go on")
}

test "a shortcut that's held leaves the day running or stopped as its first press did" {
  set_time_limit(2m)
  tab = open_valley()
  for command in commands {
    // P is tried at dawn, in play and in a pause.
    for _ in 0..3 {
      tab.key_down(command.keys)
      main_button = tab.texts(css(".controls > .primary"))
      for _ in 0..3 {
        tab.key_repeat(command.keys)
        expect tab.texts(css(".controls > .primary")) == main_button
      }

      tab.key_up(command.keys)
    }
  }
}
