import test_tabs { BoundingBox, BrowserTab, css, wait }

import ./helpers/ear { Ear, splash }
import ./helpers/measuring { below_gate, valley_2 }
import ./helpers/pointing { Holder, right_click_at }
import ./helpers/reading { has_plank_at }
import ./helpers/tabs { in_hand, open_tablet, open_valley, plank_button, valley_canvas }
import ./picture/weather { caption_center, sun_position }
import ./rules/valley { width }
import ./rules/vector { xy }
import ./speaker { Speaker }

with test_tabs

// Whether the banner is over the sun, its rays, or its caption at its longest.
fn is_sun_covered(tab: BrowserTab, second: Int) -> Bool {
  (picture, sun) = (tab.bounding_box(valley_canvas), sun_position(second * 30))
  unit = picture.width / width

  // There's no caption until the sun has taken a drop, which is after the dawn's wide banner.
  caption = caption_center(second * 30, 18)
  (left, right) = if second == 0 {
    (sun.x - 100.0, sun.x + 50.0)
  } else {
    (min(sun.x - 100.0, caption.x - 115.0), max(sun.x + 50.0, caption.x + 115.0))
  }

  tab.bounding_box(css(".banner")).overlaps(BoundingBox {
    x: picture.x + left * unit,
    y: picture.y,
    width: (right - left) * unit,
    height: (sun.y + 50.0) * unit,
  })
}

// In any valley, the highest eyes are more than 150 units down the picture.
fn are_eyes_covered(tab: BrowserTab) -> Bool {
  picture = tab.bounding_box(valley_canvas)
  sky = 150.0 * picture.width / width
  land = BoundingBox { ..picture, y: picture.y + sky, height: picture.height - sky }
  tab.bounding_box(css(".banner")).overlaps(land)
}

test "the sun can be seen in a pause at noon" {
  set_time_limit(4m)
  tab = open_valley()
  tab.click("Let the water go")
  wait(120s)
  tab.click("Pause")
  expect not is_sun_covered(tab, 120)
}

test "no banner covers the sun or a farmer's eyes, at any time of day, on any size of screen" {
  set_time_limit(5m)
  tab = open_valley()
  var now = 0
  for second in [0, 1, 38, 40, 80, 119, 121, 139, 141, 160, 200, 239] {
    if second > now {
      tab.press("p")
      wait(1s * (second - now))
      tab.press("p")
      now = second
    }

    for (wide, high) in [(1700, 884), (768, 1024), (844, 390), (568, 320), (360, 740)] {
      tab.resize(wide, high)
      expect not is_sun_covered(tab, second) and not are_eyes_covered(tab)
      expect not tab.overflows_horizontally(css("html"))
    }
  }
}

// What opens a dialog, and what closes it.
const ways_through: List<(Text, Text)> = [
  ("Help", "Got it"), ("Help", "escape"), ("Help", "outside"), ("Start over", "Yes"),
  ("Start over", "escape"), ("Harvest now", "No"), ("New valley", "No"), ("Erase guesses", "Yes"),
]

test "for half a second after any dialog, no left press or finger on the picture does anything"
    with Speaker = Ear {} {
  set_time_limit(3m)
  (tab, (opener, closer)) = (open_tablet(address: "/?valley=2"), each(ways_through))
  (sky, tag) = (xy(640.0, 100.0), below_gate(valley_2, 4, 80))
  further = below_gate(valley_2, 4, 240)
  holders = [false, true].map(is_finger => Holder { tab, is_finger })
  for button in ["Let the water go", opener] { tab.click(button) }
  match closer {
    "escape" => tab.press("escape")
    "outside" => {
      tab.point_at(css("dialog"), -40.0, 40.0)
      tab.pointer_down()
      tab.pointer_up()
    }
    else => tab.click(closer)
  }

  // A right click, a button and a key each work at once.
  right_click_at(tab, tag)
  expect in_hand(tab) == 2
  wait(490ms)
  for change in ["Plank", "Plank", "p"] {
    earlier = tab.screen()
    if change == "p" { tab.press("p") } else { tab.click(plank_button) }
    before = tab.screen()
    expect before != earlier
    for holder in holders {
      for at in [sky, tag, further] {
        holder.press(at)
        holder.let_go()
        expect tab.screen() == before
      }
    }
  }

  // A press that's held past the half second still does nothing, though a new one then works.
  tab.press("p")
  for holder in holders { holder.press(tag) }
  wait(20ms)
  for holder in holders {
    holder.move(further)
    holder.let_go()
  }

  for holder in holders {
    expect tab.is_visible("Go on")
    holder.press(sky)
    holder.let_go()
    expect tab.is_visible("Pause")
    tab.press("p")
  }

  wait(250ms)
  expect has_plank_at(tab, tag) and not Speaker.heard.has(splash)
}
