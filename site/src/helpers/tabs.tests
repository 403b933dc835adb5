// Opens the page, presses its buttons, and reads back its words and figures.
import test_tabs { BrowserTab, css, open_blank_tab, open_tab }

pub const valley_canvas = css("#valley")
pub const plank_button = css("button.plank")

// In a window of this size, a pixel of the canvas is a unit of the picture.
pub fn open_valley(address: Str = "/") -> BrowserTab {
  tab = open_tab(address)
  tab.resize(1700, 884)
  tab.set_frame_rate(4)
  tab
}

pub fn open_tablet(address: Str = "/") -> BrowserTab {
  tab = open_blank_tab()
  tab.add_touch_screen()
  tab.visit(address)
  tab.resize(1700, 884)
  tab.set_frame_rate(4)
  tab
}

// Presses a button that asks first, and says yes.
pub fn click_and_agree(tab: BrowserTab, button: Str) {
  tab.click(button)
  tab.click("Yes")
}

pub fn figures(tab: BrowserTab, selector: Str) -> List<Int> {
  tab.texts(css(selector)).map(text => text.to_int() else panic("it's a figure"))
}

// The drops in the canal, in the fields and lost to the sun, and their sum.
pub fn totals(tab: BrowserTab) -> List<Int> { figures(tab, ".accounts b") }

pub fn time_left(tab: BrowserTab) -> Text { tab.texts(css(".time b"))[0] }
pub fn in_hand(tab: BrowserTab) -> Int { figures(tab, ".plank b")[0] }
pub fn is_asking(tab: BrowserTab) -> Bool { tab.count(css("dialog[open]")) == 1 }

// In valley 2, Idris shuts his gate while the paddle is near.
pub fn is_paddle_by_idris(tab: BrowserTab) -> Bool {
  gate = tab.texts(css(".gate"))[5]
  expect gate is "open" | "shut"
  gate == "shut"
}

// How many of the page's pixels make one of the picture's units. On a phone it's under a half.
pub fn pixels_per_unit(tab: BrowserTab) -> F64 { tab.bounding_box(valley_canvas).width / 1280.0 }
