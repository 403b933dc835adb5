import test_tabs { css, role, wait }

import ./looking { figures, open_valley }

with test_tabs

test "the day waits while the help is read, and the picture says how to go on" {
  tab = open_valley()
  expect tab.has_text(css(".banner"), "let the water go")
  tab.click("Let the water go")
  expect not tab.is_visible(css(".banner"))
  tab.click("Help")
  tab.press("p")
  wait(10s)
  expect tab.is_visible(role(:dialog, "How to play"))
  tab.click("Got it")
  expect figures(tab, ".accounts b") == [700, 0, 0, 700] and tab.has_text(css(".banner"), "Paused")
  tab.click(css("#valley"))
  expect tab.is_visible("Pause")
}

test "holding P down pauses the day, and leaves it paused" {
  tab = open_valley()
  tab.click("Let the water go")
  tab.key_down("p")
  tab.key_repeat("p")
  expect tab.is_visible("Go on")
}
