import test_tabs { wait }

import ./helpers/ear { Ear }
import ./helpers/pointing { put_finger, right_click_at }
import ./helpers/tabs { figures, open_tablet, open_valley }
import ./rules/vector { xy }
import ./speaker { Speaker }

test "the sound can be turned off, and the day goes on" with test_tabs, Speaker = Ear {} {
  tab = open_valley()
  expect tab.attribute("Sound", "aria-pressed") == "true"
  tab.click("Let the water go")
  tab.click("Sound")
  wait(8s)
  expect tab.attribute("Sound", "aria-pressed") == "false" and figures(tab, ".share b")[0] == 20
  expect Speaker.heard.is_empty()
}

// Rosa's twentieth drop shuts her gate, and Otto copies her.
test "each drop plays its field's note, and each gate knocks" with test_tabs, Speaker = Ear {} {
  open_valley().click("Let the water go")
  wait(8s)
  expect Speaker.heard == List.filled(20, 392.0) + [140.0, 140.0]
}

// A finger doesn't count as leave to make a sound until it's lifted.
test "notes don't pile up while the first finger is down"
    with test_tabs, Speaker = Ear { is_allowed: false } {
  tab = open_tablet()
  put_finger(tab, xy(640.0, 700.0))
  wait(8s)
  expect figures(tab, ".share b")[0] == 20 and Speaker.held_back == 0
}

test "laying and lifting each have a sound, and a refusal has none"
    with test_tabs, Speaker = Ear {} {
  tab = open_valley()
  for at in [xy(640.0, 300.0), xy(640.0, 20.0), xy(640.0, 300.0)] { right_click_at(tab, at) }
  expect Speaker.heard == [70.0, 330.0]
}
