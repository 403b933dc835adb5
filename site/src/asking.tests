import test_tabs { BrowserTab, wait }

import ./helpers/sitting { Sitting }
import ./helpers/tabs {
  click_and_agree, figures, is_asking, open_valley, time_left, totals, valley_canvas,
}

with test_tabs

const enders: List<Text> = ["Start over", "Go", "New valley", "Harvest now"]
const at_dawn = [700, 0, 0, 700]

fn press(tab: BrowserTab, button: Str) {
  if button == "Go" { tab.type("Valley", "4") }
  tab.click(button)
}

test "Escape and No leave the day paused as it was, and Yes starts it over" {
  set_time_limit(3m)
  var sitting = Sitting(2)
  sitting.play_seconds(30)
  tab = sitting.tab
  at_press = totals(tab) + figures(tab, ".share b")
  tab.click("Start over")
  wait(10s)
  tab.press("escape")
  expect tab.is_visible("Go on") and totals(tab) + figures(tab, ".share b") == at_press
  tab.click("New valley")
  tab.click("No")
  expect tab.is_visible("Go on") and totals(tab) + figures(tab, ".share b") == at_press
  expect tab.address() == "/?valley=2"
  click_and_agree(tab, "Start over")
  expect tab.is_visible("Let the water go") and totals(tab) == at_dawn
}

// The sitting checks the page against a day that was never interrupted.
test "whatever question is turned down, and however, the day goes on as if it wasn't asked" {
  set_time_limit(4m)
  var sitting = Sitting(2)
  tab = copy sitting.tab
  for button in enders {
    for (is_paused, by_escape) in [(false, false), (false, true), (true, false), (true, true)] {
      sitting.play_seconds(2)
      if is_paused { tab.click("Pause") }
      press(tab, button)
      for key in ["p", "s", "left"] { tab.press(key) }
      wait(1s)
      expect is_asking(tab)
      if by_escape { tab.press("escape") } else { tab.click("No") }
      wait(1s)
      expect not is_asking(tab) and tab.address() == "/?valley=2" and tab.value("Valley") == "2"
      tab.click("Go on")
    }
  }

  sitting.play_seconds(10)
}

test "a yes does what was asked, in play or in a pause" {
  set_time_limit(3m)
  button = each(enders)
  tab = open_valley(address: "/?valley=2")
  for is_paused in [false, true] {
    tab.visit("/?valley=2")
    tab.click("Let the water go")
    wait(3s)
    if is_paused { tab.click("Pause") }
    press(tab, button)
    tab.click("Yes")
    expect tab.is_visible("Save the picture") == (button == "Harvest now")
    expect (totals(tab) == at_dawn) == (button != "Harvest now")
    expect (tab.address() == "/?valley=2") == (button is "Start over" | "Harvest now")
    if button == "Go" { expect tab.address() == "/?valley=4" }
  }
}

test "nothing asks at dawn or at the harvest" {
  set_time_limit(3m)
  tab = open_valley()
  for button in ["New valley", "Go"] {
    tab.visit("/")
    press(tab, button)
    expect not is_asking(tab) and tab.address() != "/"
  }

  for button in ["Start over", "Go", "New valley"] {
    tab.visit("/")
    tab.click("Let the water go")
    click_and_agree(tab, "Harvest now")
    press(tab, button)
    expect not is_asking(tab) and tab.is_visible("Let the water go")
  }
}

test "Back and a reload never ask, and take an open question away" {
  set_time_limit(3m)
  tab = open_valley()
  for (is_back, is_open) in [(true, false), (true, true), (false, false), (false, true)] {
    tab.visit("/?valley=2")
    press(tab, "Go")
    tab.click("Let the water go")
    wait(3s)
    if is_open { tab.click("Harvest now") }
    if is_back { tab.back() } else { tab.reload() }
    expect not is_asking(tab) and tab.is_visible("Let the water go") and totals(tab) == at_dawn
    expect tab.value("Valley") == if is_back { "2" } else { "4" }
  }
}

test "a double click or a held Enter doesn't say yes" {
  set_time_limit(2m)
  tab = open_valley()
  tab.click("Let the water go")
  wait(3s)
  tab.double_click("Start over")
  expect is_asking(tab)
  tab.key_down("enter")
  for _ in 0..4 { tab.key_repeat("enter") }
  tab.key_up("enter")
  expect totals(tab) != at_dawn
}

// The second click is where the button was, which is over the picture.
fn click_twice(tab: BrowserTab, button: Str) {
  tab.hover(button)
  for gap in [200ms, 0s] {
    tab.pointer_down()
    tab.pointer_up()
    wait(gap)
  }
}

test "a double click on No leaves the day paused, and one on Yes leaves the new day at dawn" {
  set_time_limit(2m)
  tab = open_valley(address: "/?valley=2")
  tab.resize(1440, 900)
  tab.click("Let the water go")
  wait(1s)
  tab.click("Start over")
  at_press = totals(tab)
  click_twice(tab, "No")
  wait(5s)
  expect tab.is_visible("Go on") and totals(tab) == at_press
  tab.click("Start over")
  click_twice(tab, "Yes")
  wait(1s)
  expect tab.is_visible("Let the water go") and time_left(tab) == "4:00" and totals(tab) == at_dawn
  tab.click(valley_canvas)
  expect tab.is_visible("Pause")
}
