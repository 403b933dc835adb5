import random
import test_tabs { BrowserTab, css, wait }

import ./helpers/pointing { move_finger, put_finger }
import ./helpers/sitting { Sitting }
import ./helpers/tabs { click_and_agree, figures, open_tablet, open_valley, time_left, totals }
import ./rules/neighbors { Neighbor }
import ./rules/vector { xy }

with test_tabs

test "a wrong guess can be changed, and a right one is inked in" {
  tab = open_valley()
  tab.type("Priya's habit", "Opens if a neighbor is 2 leaves ahead")
  tab.click("Check Priya's habit")
  expect tab.is_visible("Not quite. Keep watching.") and tab.count(css(".known")) == 0
  tab.type("Priya's habit", "Opens if a neighbor's beans are taller")
  expect not tab.is_visible("Not quite. Keep watching.") and tab.count(css(".known")) == 0
  tab.press("tab")
  tab.press("enter")
  expect tab.texts(css(".known")) == ["✓ Opens if a neighbor's beans are taller"]
  expect not tab.is_visible("Not quite. Keep watching.")
}

test "the notebook has each share and gate, and writing in it stops the clock" {
  tab = open_valley()
  expect tab.texts(css(".gate")) == ["open", "open", "shut", "shut", "open", "shut", "shut"]
  tab.click("Let the water go")
  wait(8s)
  tab.focus("Rosa's habit")
  wait(10s)
  expect figures(tab, ".share b") == [20, 0, 0, 0, 0, 0, 0]
  expect tab.texts(css(".gate")) == ["shut", "shut", "shut", "shut", "open", "shut", "shut"]
  bars = (tab.bounding_boxes(css(".bar span"))[0], tab.bounding_boxes(css(".bar"))[0])
  expect (bars.0.width / bars.1.width).is_near(20.0 / 70.0, 0.01)
  expect tab.is_visible("Go on")
}

// Unlike a tap, this leaves the focus where it was.
fn go_on_by_dragging(tab: BrowserTab) {
  put_finger(tab, xy(500.0, 100.0))
  move_finger(tab, xy(800.0, 100.0))
  tab.finger_up()
  expect tab.is_visible("Pause")
}

fn stays_paused(tab: BrowserTab, time: Duration) -> Bool {
  before = (time_left(tab), totals(tab))
  wait(time)
  tab.is_visible("Go on") and (time_left(tab), totals(tab)) == before
}

// The pause's banner moves the field down before the click, which `tap` would take for a miss.
fn tap_field(tab: BrowserTab, field: Str) {
  tab.finger_down(field, 20.0, 10.0)
  tab.finger_up()
  expect tab.is_focused(field)
}

test "on a phone, going back to a guess or to the Valley field stops the clock again" {
  set_time_limit(3m)
  tab = open_tablet(address: "/?valley=2")
  tab.resize(390, 844)
  tab.tap("Let the water go")
  tab.type("Rosa's habit", "Copies the gate upstream")
  go_on_by_dragging(tab)
  tap_field(tab, "Rosa's habit")
  expect stays_paused(tab, 10s)
  tab.press("escape")
  for _ in 0..2 {
    go_on_by_dragging(tab)
    tap_field(tab, "Valley")
    expect stays_paused(tab, 2s)
  }
}

test "every guess and field pauses the day each time that it's opened or pressed, by any means" {
  set_time_limit(6m)
  tab = open_tablet(address: "/?valley=2")
  fields = Neighbor.all.map(who => "{who.title}'s habit") + ["Valley"]
  expect tab.count(css("select, input, textarea")) == fields.size
  means = each("mouse", "finger", "second finger", "space", "f4")
  for field in fields {
    // Only a list is opened by a key.
    if field == "Valley" and means is "space" | "f4" { continue }
    for has_focus in [false, true] {
      go_on_by_dragging(tab)
      expect tab.is_focused(field) == has_focus
      match means {
        "mouse" => tab.click(field)
        "finger" => tab.tap(field)
        "second finger" => {
          put_finger(tab, xy(500.0, 100.0))
          tab.finger_down(field, 20.0, 10.0, finger: 2)
          for finger in [2, 1] { tab.finger_up(finger: finger) }
        }
        else => tab.press_in(field, means)
      }

      expect tab.is_visible("Go on")
      tab.press_in(field, "escape")
    }
  }
}

test "a finger that scrolls the page from a guess doesn't pause the day" {
  set_time_limit(2m)
  tab = open_tablet(address: "/?valley=2")
  tab.resize(390, 844)
  tab.tap("Let the water go")
  before = tab.bounding_box("Rosa's habit").y
  tab.finger_down("Rosa's habit", 50.0, 20.0)
  tab.finger_move("Rosa's habit", 50.0, -100.0)
  tab.finger_up()
  expect tab.bounding_box("Rosa's habit").y < before and tab.is_visible("Pause")
}

// Rosa's habit is the third choice, so the way to the fourth goes through it.
test "the arrow keys can reach a guess that's below the right one" {
  tab = open_valley()
  tab.focus("Rosa's habit")
  for _ in 0..4 { tab.press("down") }
  expect tab.count(css(".known")) == 0 and tab.value("Rosa's habit") == "copycat"
}

test "no way of looking through the choices tells whether one is right" {
  set_time_limit(2m)
  tab = open_valley()
  keys = ["down", "down", "up", "home", "end", "o", "s", "c", "d", "w"]
  var rng = random.new(1)
  for who in Neighbor.all {
    tab.focus("{who.title}'s habit")
    for _ in 0..15 {
      tab.press(keys[rng.below(keys.size)])
      expect tab.count(css(".known")) == 0 and not tab.is_visible("Not quite. Keep watching.")
    }
  }
}

test "a guess is still there after a reload" {
  tab = open_valley()
  tab.type("Otto's habit", "Copies the gate upstream")
  tab.click("Check Otto's habit")
  tab.reload()
  expect tab.texts(css(".known")) == ["✓ Copies the gate upstream"]
}

// The wording on each farmer's line, and how it's marked.
fn written(tab: BrowserTab) -> List<Text> {
  List.filled_by(7, farm => {
    line = ".notebook li:nth-child({farm + 1})"
    if tab.texts(css("{line} .known")) is [known] { return copy known }
    "{tab.value(css("{line} select"))} {tab.texts(css("{line} small")).join("")}"
  })
}

test "whatever is written in a valley's notebook comes back, however the player leaves it" {
  set_time_limit(3m)
  var rng = random.new(1), tab = open_valley()
  var books = Map<Int, List<Text>>()
  for seed in [1, 2, 3] {
    tab.visit("/?valley={seed}")
    expect written(tab) == List.filled(7, "unsure ")
    for who in Neighbor.all {
      tab.type("{who.title}'s habit", Guess.all[rng.between(1, 8)].wording)
      if rng.chance(0.7) { tab.click("Check {who.title}'s habit") }
    }

    books[seed] = written(tab)
    tab.reload()
    expect written(tab) == books[seed]
  }

  tab.close()
  tab = open_valley()
  for seed, book in books {
    tab.visit("/?valley={seed}")
    expect written(tab) == book
  }
}

test "two tabs write in one notebook, and neither rubs out the other's guess" {
  set_time_limit(2m)
  (one, other) = (open_valley(), open_valley())
  one.type("Rosa's habit", "Copies the gate upstream")
  other.type("Otto's habit", "Shuts while the paddle is near")
  one.reload()
  for tab in [one, other] {
    expect written(tab)[..3] == ["copycat ", "sneaky ", "unsure "]
  }
}

test "the answers show in their own valley until a reload, and rub out no guess" {
  set_time_limit(2m)
  tab = open_valley()
  tab.type("Rosa's habit", "Copies the gate upstream")
  tab.click("Let the water go")
  click_and_agree(tab, "Harvest now")
  tab.click("Show habits")
  expect tab.count(css(".known")) == 7
  tab.click("New valley")
  expect tab.count(css(".known")) == 0
  tab.back()
  tab.reload()
  expect written(tab)
    == ["copycat ", "unsure ", "unsure ", "unsure ", "unsure ", "unsure ", "unsure "]
}

test "a guess can be checked even if the browser won't save it" {
  tab = open_valley()
  tab.set_storage_full(true)
  tab.type("Otto's habit", "Copies the gate upstream")
  tab.click("Check Otto's habit")
  expect tab.texts(css(".known")) == ["✓ Copies the gate upstream"]
}

const blank: List<Text> = List.filled(7, "unsure ")

fn check_guess(tab: BrowserTab, name: Str, wording: Str) {
  tab.type("{name}'s habit", wording)
  tab.click("Check {name}'s habit")
}

test "erasing blanks the valley on show for good, in every tab, and no other valley" {
  set_time_limit(3m)
  tab = open_valley(address: "/?valley=2")
  check_guess(tab, "Rosa", "Shuts while their feet are wet")
  tab.visit("/?valley=1")
  check_guess(tab, "Otto", "Copies the gate upstream")
  check_guess(tab, "Rosa", "Copies the gate upstream")
  tab.type("Ines's habit", "Shuts while the paddle is near")
  other = open_valley()
  expect written(other)[..2] == ["copycat Not quite. Keep watching.", "✓ Copies the gate upstream"]
  click_and_agree(tab, "Erase guesses")
  expect written(tab) == blank and written(other) == blank
  tab.reload()
  expect written(tab) == blank
  tab.visit("/?valley=2")
  expect written(tab)[0] == "✓ Shuts while their feet are wet"
}

test "the eraser asks at any time of day, and a no leaves the guesses" {
  set_time_limit(3m)
  tab = open_valley()
  check_guess(tab, "Otto", "Copies the gate upstream")
  for phase in ["dawn", "play", "harvest"] {
    if phase == "play" { tab.click("Let the water go") }
    if phase == "harvest" { click_and_agree(tab, "Harvest now") }
    tab.click("Erase guesses")
    tab.click("No")
    tab.click("Erase guesses")
    tab.press("escape")
    expect written(tab)[1] == "✓ Copies the gate upstream"
  }
}

test "the day waits for the eraser's question, and goes on unchanged after either answer" {
  set_time_limit(3m)
  var sitting = Sitting(2)
  for answer in ["No", "Yes"] {
    sitting.play_seconds(6)
    sitting.tab.click("Erase guesses")
    wait(5s)
    sitting.tab.click(answer)
    sitting.tab.click("Go on")
  }

  sitting.play_seconds(6)
}

test "erasing hides the answers of the valley on show, and leaves another's" {
  set_time_limit(3m)
  tab = open_valley()
  for _ in 0..2 {
    tab.click("New valley")
    tab.click("Let the water go")
    click_and_agree(tab, "Harvest now")
    tab.click("Show habits")
    expect tab.count(css(".known")) == 7
  }

  click_and_agree(tab, "Erase guesses")
  expect written(tab) == blank and tab.is_visible("Save the picture")
  tab.back()
  expect tab.count(css(".known")) == 7
}

test "a bar shows its excess in blue, and a deep flood's is far longer than a small one's" {
  set_time_limit(5m)
  var sitting = Sitting(2)
  sitting.play_seconds(100)
  tab = sitting.tab
  expect figures(tab, ".share b") == [80, 80, 0, 283, 26, 0, 0]
  whole = tab.bounding_boxes(css(".bar"))[0].width
  excess = tab.bounding_boxes(css(".excess")).map(box => box.width / whole)
  expect excess.size == 3
  expect excess[0].is_near(10.0 / 80.0, 0.01) and excess[2].is_near(213.0 / 283.0, 0.01)
  blue = tab.attribute(css("li:nth-child(4) .excess"), "style") else ""
  expect blue.contains("rgb(20, 80, 200)")
}
