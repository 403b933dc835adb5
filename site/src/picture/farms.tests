import test_tabs { BrowserTab, wait }

import ../helpers/colors { shows }
import ../helpers/reading { read_words }
import ../helpers/sitting { Sitting }
import ../helpers/tabs { open_valley }

with test_tabs

fn shut_gates_seen(tab: BrowserTab) -> List<Int> {
  plots = Valley(1).plots
  [0, 1, 2, 3, 4, 5, 6].filter(farm => shows(tab, plots[farm].gate - xy(0.0, 10.0), gate_brown))
}

test "a puddle at Rosa's feet shuts her gate, and Otto copies her" {
  tab = open_valley()
  puddle = gaze.feet_of(Day(Valley(1)), 0) + xy(0.0, 3.0)
  wait(1s)
  expect shut_gates_seen(tab) == [2, 3, 5, 6] and not shows(tab, puddle, ditch_blue)
  tab.click("Let the water go")
  wait(9s)
  expect shut_gates_seen(tab) == [0, 1, 2, 3, 5, 6] and shows(tab, puddle, ditch_blue)
}

test "each farmer's pupils are on the side of what they watch" {
  tab = open_valley()
  wait(1s)
  today = Day(Valley(1))
  for farm in [0, 1, 2, 3, 5, 6] {
    eyes = gaze.eyes_of(today, farm)
    way = ((gaze.target_of(today, farm) else panic("it's in view")) - eyes).with_length(1.0)
    for eye in [eyes + xy(-7.5, -2.0), eyes + xy(7.5, -2.0)] {
      expect shows(tab, eye + way * 8.0, "#1d1512") and shows(tab, eye + way * 1.5, "#ffffff")
    }
  }
}

test "Rosa's twenty drops grow two leaves" {
  tab = open_valley()
  tab.click("Let the water go")
  wait(9s)
  pole = Valley(1).on_farm(0, beans_foot)
  leaf_spots = [xy(-12.0, -24.0), xy(12.0, -37.0), xy(-12.0, -50.0), xy(12.0, -63.0)]
  expect leaf_spots.map(spot => shows(tab, pole + spot, "#63bb4a")) == [true, true, false, false]
}

// A cry is green as a gate opens, and brown as it shuts.
fn cry_seen(sitting: Sitting, farm: Farm) -> Text {
  above = gaze.eyes_of(sitting.today, farm) - xy(0.0, 48.0)
  color = if sitting.today.gates[farm] { leaf_green } else { gate_brown }
  read_words(sitting.tab, 5, above, 13.0, color)
}

test "each farmer cries what their gate did, as Rosa does at her twentieth drop and 5 seconds on" {
  set_time_limit(3m)
  var sitting = Sitting(2), rosa = List<(Int, Int, Text)>()
  while rosa.size < 2 {
    for farm in sitting.play_until_gates_move() {
      (today, cry) = (sitting.today, cry_seen(sitting, farm))
      expect cry == if today.gates[farm] { "OPEN!" } else { "SHUT!" }
      if farm == 0 { rosa.push((today.tick / 30, today.water.in_fields[0], cry)) }
    }
  }

  expect rosa[0] == (6, 20, "SHUT!") and rosa[1].0 == 11 and rosa[1].2 == "OPEN!"
}
