import test_tabs { css, wait }

import ./helpers/colors { shows }
import ./helpers/tabs { click_and_agree, open_valley, totals }
import ./picture/farms { gate_brown }
import ./rules/valley { Valley }
import ./rules/vector { xy }

with test_tabs

test "another valley starts a fresh day, with its own picture and notebook, and Back returns" {
  tab = open_valley()
  tab.type("Otto's habit", "Copies the gate upstream")
  tab.click("Check Otto's habit")
  tab.click("Let the water go")
  wait(8s)
  tab.type("Valley", "4")
  click_and_agree(tab, "Go")
  wait(1s)
  expect tab.address() == "/?valley=4" and totals(tab) == [700, 0, 0, 700]
  expect shows(tab, Valley(4).plots[0].gate - xy(0.0, 10.0), gate_brown)
  expect tab.count(css(".known")) == 0
  tab.back()
  expect tab.value("Valley") == "1" and tab.count(css(".known")) == 1
}

test "a new valley is still there after a reload" {
  tab = open_valley(address: "/?valley=99999")
  expect tab.value("Valley") == "99999"
  tab.click("New valley")
  chosen = tab.value("Valley")
  tab.reload()
  expect chosen != "99999" and tab.value("Valley") == chosen
}

test "a number that isn't a valley is refused in the field, and ignored in the address" {
  nonsense = each("0", "100000", "beans", "")
  tab = open_valley(address: "/?valley={nonsense}")
  expect tab.value("Valley") == "1"
  tab.type("Valley", nonsense)
  tab.press("enter")
  expect tab.is_disabled("Go") and tab.is_visible("Choose a valley from 1 to 99999.")
}

test "New valley deals only from the list, and never the valley on show" {
  set_time_limit(4m)
  tab = open_valley()
  for _ in 0..50 {
    before = tab.value("Valley")
    tab.click("New valley")
    dealt = tab.value("Valley")
    expect dealt != before and tab.address() == "/?valley={dealt}"
    expect winnable.any(seed => "{seed}" == dealt) and tab.count(css("dialog[open]")) == 0
  }
}

test "a valley that isn't on the list says so by its number, and can be played" {
  set_time_limit(2m)
  warning = "No win is known for this valley."
  tab = open_valley(address: "/?valley=17")
  expect tab.texts(css(".valley-picker small")) == [warning]
  tab.click("Let the water go")
  wait(20s)
  expect totals(tab)[1] > 0
  tab.visit("/?valley=1")
  expect not tab.is_visible(warning)
  tab.type("Valley", "99999")
  tab.click("Go")
  expect tab.is_visible(warning)
  tab.click("New valley")
  expect not tab.is_visible(warning)
}
