import test_tabs { wait }

import ./helpers/ear { Ear }
import ./helpers/pointing { put_finger, right_click_at }
import ./helpers/tabs { figures, open_tablet, open_valley }
import ./rules/vector { xy }
import ./speaker { Speaker }

test "the sound can be turned off, and the day goes on" with test_tabs, Speaker = Ear {} {
  tab = open_valley()
  expect tab.attribute("Sound", "aria-pressed") == "true"
  tab.click("Let the water go")
  tab.click("Sound")
  wait(8s)
  expect tab.attribute("Sound", "aria-pressed") == "false" and figures(tab, ".share b")[0] == 20
  expect Speaker.heard.is_empty()
}

// Rosa's twentieth drop shuts her gate, and Otto copies her.
test "each drop plays its field's note, and each gate knocks" with test_tabs, Speaker = Ear {} {
  open_valley().click("Let the water go")
  wait(8s)
  expect Speaker.heard == List.filled(20, 392.0) + [140.0, 140.0]
}

// A gate lets in a drop every fourth tick at most, so no frame here has two of Rosa's.
test "Rosa's 70th drop plays a chord, and those on either side one note"
    with test_tabs, Speaker = Ear {} {
  set_time_limit(3m)
  tab = open_valley(address: "/?valley=2")
  tab.click("Let the water go")
  while figures(tab, ".share b")[0] < 65 { wait(250ms) }
  tab.set_frame_rate(20)
  var notes = Map<Int, List<F64>>()
  while not notes.has(71) {
    Speaker.heard = []
    wait(50ms)
    _ = notes.get_or_insert(figures(tab, ".share b")[0], Speaker.heard)
  }

  // The 70th also grows her a leaf, at which three gates knock.
  expect notes[70] == [392.0, 588.0, 784.0, 140.0, 140.0, 140.0]
  expect notes[69] == [392.0] and notes[71] == [392.0]
}

// A finger doesn't count as leave to make a sound until it's lifted.
test "notes don't pile up while the first finger is down"
    with test_tabs, Speaker = Ear { is_allowed: false } {
  tab = open_tablet()
  put_finger(tab, xy(640.0, 700.0))
  wait(8s)
  expect figures(tab, ".share b")[0] == 20 and Speaker.held_back == 0
}

test "laying and lifting each have a sound, and a refusal has none"
    with test_tabs, Speaker = Ear {} {
  tab = open_valley()
  for at in [xy(640.0, 300.0), xy(640.0, 20.0), xy(640.0, 300.0)] { right_click_at(tab, at) }
  expect Speaker.heard == [70.0, 330.0]
}
