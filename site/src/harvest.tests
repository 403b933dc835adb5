import test_tabs { BrowserTab, css, role, wait }

import ./helpers/colors { strokes_seen }
import ./helpers/days { is_won, left_alone }
import ./helpers/herder { aim_of }
import ./helpers/measuring { below_gate }
import ./helpers/pointing { point_to, right_click_at }
import ./helpers/reading { read_words, tag_seen }
import ./helpers/sitting { Sitting }
import ./helpers/tabs { click_and_agree, figures, in_hand, open_valley, time_left, totals }
import ./picture/crayon { drop_blue }
import ./picture/fields { flood_blue }
import ./picture/harvest_picture { patch_of }
import ./rules/neighbors { neighbor_at }
import ./rules/valley { Valley }
import ./rules/vector { xy }

with test_tabs

test "sunset brings the harvest, whose picture has the day's strokes" {
  set_time_limit(4m)
  tab = open_valley()
  tab.click("Let the water go")
  wait(238s)
  expect tab.is_visible("Pause") and time_left(tab) == "0:02"
  wait(3s)
  expect time_left(tab) == "0:00"
  expect tab.texts(css(".advice")) == ["Ines is still waiting (4 of 7 had a fair share)"]

  shares = left_alone(1).water.in_fields.map(share => Int(share))
  expect figures(tab, ".share b") == shares
  expect strokes_seen(tab, patch_of(0), flood_blue) == shares[0] - 70
  expect strokes_seen(tab, patch_of(6), neighbor_at(6).color) == shares[6]
}

test "an empty canal brings the harvest before sunset" {
  set_time_limit(6m)
  tab = open_valley(address: "/?valley=2")
  wait(1s)
  right_click_at(tab, xy(457.0, 315.0))
  point_to(tab, xy(500.0, 350.0))
  tab.press("p")
  while tab.is_visible("Pause") {
    wait(1s)
    tab.press("s")
  }

  expect tab.is_visible("Save the picture") and time_left(tab) == "0:07"
  expect totals(tab) == [0, 615, 85, 700] and figures(tab, ".share b") == [615, 0, 0, 0, 0, 0, 0]
}

test "an early harvest can be saved, and a second try keeps the notebook" {
  set_time_limit(2m)
  tab = open_valley()
  expect tab.is_disabled("Harvest now")
  tab.click("Let the water go")
  wait(8s)
  click_and_agree(tab, "Harvest now")
  tab.press("p")
  wait(10s)
  expect totals(tab) == [673, 20, 7, 700]
  expect tab.is_visible(role(:img, "The harvest: Ines is still waiting (0 of 7 had a fair share)"))

  // The browser encodes the picture in real time, which the test's clock doesn't measure.
  tab.click("Save the picture")
  while tab.downloads().is_empty() { wait(10ms) }
  expect tab.downloads().map(file => file.name) == ["harvest-in-valley-1.jpg"]
  expect tab.downloads()[0].body[6..10] == "JFIF"

  tab.click("Show habits")
  tab.click("Start over")
  expect totals(tab) == [700, 0, 0, 700] and tab.is_visible("Let the water go")
  expect tab.texts(css(".known")) == [
    "✓ Shuts while their feet are wet",
    "✓ Copies the gate upstream",
    "✓ Opens if a neighbor's beans are taller",
    "✓ Opens if a neighbor is 2 leaves ahead",
    "✓ Shuts while the paddle is near",
    "✓ Does the opposite of the gate upstream",
    "✓ Waits, and opens when water is near",
  ]
}

test "starting over while drops are in the air leaves the fields bare" {
  tab = open_valley()
  tab.click("Let the water go")
  expect test_tabs.becomes_true(10s, () => figures(tab, ".share b")[0] > 5)
  click_and_agree(tab, "Start over")
  wait(250ms)
  expect strokes_seen(tab, fields.Patch.on_farm(Valley(1), 0), neighbor_at(0).color) == 0
}

fn expect_headline(tab: BrowserTab, words: Str) {
  expect read_words(tab, words.size, xy(560.0, 102.0), 44.0, "#b3341f") == words
}

fn praise_seen(tab: BrowserTab) -> Text { read_words(tab, 22, xy(560.0, 208.0), 26.0, drop_blue) }

test "the picture says that Ines is still waiting when she is" {
  set_time_limit(5m)
  var sitting = Sitting(2)
  sitting.play_seconds(100)
  click_and_agree(sitting.tab, "Harvest now")
  expect_headline(sitting.tab, "INES IS STILL WAITING")
}

test "the picture says that Ines got her share when she did, and others didn't" {
  set_time_limit(5m)
  var sitting = Sitting(9)
  while sitting.today.water.in_fields[6] < 70 { sitting.play_seconds(10) }
  click_and_agree(sitting.tab, "Harvest now")
  expect_headline(sitting.tab, "INES GOT HER SHARE")
  expect praise_seen(sitting.tab).is_blank()
}

// The herder moves the mouse once a second, and keeps it off the picture's round corner.
fn herd_for_a_second(edit sitting: Sitting) {
  expect not sitting.today.is_over()
  aim = aim_of(sitting.today, [])
  sitting.hold_paddle(xy(max(aim.x.round(), 20.0), max(aim.y.round(), 20.0)))
  sitting.play_seconds(1)
}

fn herd_to_a_feast(edit sitting: Sitting) {
  while not is_won(sitting.today) { herd_for_a_second(edit sitting) }
}

test "once all seven have 70, Harvest now doesn't ask, and the picture says so" {
  set_time_limit(12m)
  var sitting = Sitting(35)
  tab = copy sitting.tab

  // A plank that's laid and lifted in the same pause never stands while the day runs.
  if each(false, true) {
    for _ in 0..10 { herd_for_a_second(edit sitting) }
    tab.click("Pause")
    for left in [2, 3] {
      sitting.right_click(below_gate(sitting.today.valley, 0, 100))
      wait(1s)
      expect in_hand(tab) == left
    }

    tab.click("Go on")
  }

  herd_to_a_feast(edit sitting)

  // The rest still ask, since they'd throw the win away.
  for button in ["Start over", "New valley"] {
    tab.click(button)
    tab.click("No")
  }

  tab.click("Harvest now")
  expect_headline(tab, "BEANS FOR ALL SEVEN!")
  expect praise_seen(tab) == "WITH THE PADDLE ALONE!"
  expect tab.has_text(css(".advice"), "Beans for all seven! With the paddle alone!")
}

test "valley 1 can be won with a plank, and that feast isn't credited to the paddle alone" {
  set_time_limit(15m)
  var sitting = Sitting.at_dawn(1)
  (tab, spot) = (copy sitting.tab, below_gate(sitting.today.valley, 0, 80))
  sitting.right_click(spot)
  tab.click("Let the water go")
  for _ in 0..15 {
    herd_for_a_second(edit sitting)
    expect tag_seen(tab, spot) is some(count) and count >= 70
  }

  sitting.right_click(spot)
  herd_to_a_feast(edit sitting)
  tab.click("Harvest now")
  expect_headline(tab, "BEANS FOR ALL SEVEN!")
  expect praise_seen(tab).is_blank()
  expect tab.texts(css(".advice")) == ["Beans for all seven! (7 of 7 had a fair share)"]
}
