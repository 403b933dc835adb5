import test_tabs { wait }

import ./looking { figures, open_valley }

test "the sound can be turned off, and the day goes on" with test_tabs {
  tab = open_valley()
  expect tab.attribute("Sound", "aria-pressed") == "true"
  tab.click("Let the water go")
  tab.click("Sound")
  wait(8s)
  expect tab.attribute("Sound", "aria-pressed") == "false" and figures(tab, ".share b")[0] == 20
}
