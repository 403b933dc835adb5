import test_tabs { wait }

import ./looking { figures, open_valley }
import ./speaker { Speaker }

// Keeps the pitch that each note ends on.
shared type Ear { heard: List<F64> = [] }

Ear is Speaker {
  fn play(edit self, _from: F64, to: F64, _seconds: F64, _loudness: F64) { @heard.push(to) }
}

test "the sound can be turned off, and the day goes on" with test_tabs, Speaker = Ear {} {
  tab = open_valley()
  expect tab.attribute("Sound", "aria-pressed") == "true"
  tab.click("Let the water go")
  tab.click("Sound")
  wait(8s)
  expect tab.attribute("Sound", "aria-pressed") == "false" and figures(tab, ".share b")[0] == 20
  expect Speaker.heard.is_empty()
}

// Rosa's twentieth drop shuts her gate, and Otto copies her.
test "each drop plays its field's note, and each gate knocks" with test_tabs, Speaker = Ear {} {
  open_valley().click("Let the water go")
  wait(8s)
  expect Speaker.heard == List.filled(20, 392.0) + [140.0, 140.0]
}
