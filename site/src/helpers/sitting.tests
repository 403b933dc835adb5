// A day that's played on the page and in the test side by side, so that the test knows what each
// frame should show.
import test_tabs { BrowserTab, css, wait }

import ../rules/day { Day, Event }
import ../rules/planks { Plank }
import ../rules/valley { Seed, Valley }
import ../rules/vector { Vector }
import ../rules/water { Farm }
import ./pointing { drag_between, point_to, right_click_at }
import ./tabs { figures, open_valley, totals }

pub type Sitting {
  pub readonly tab: BrowserTab,
  pub readonly today: Day,
  hand: Vector? = none,
  seconds_owed: F64 = 0.0,
}

// Opens the valley, and lets the water go.
pub fn Sitting.new(seed: Seed) -> Sitting {
  sitting = Sitting.at_dawn(seed)
  sitting.tab.click("Let the water go")
  sitting
}

pub fn Sitting.at_dawn(seed: Seed) -> Sitting {
  tab = open_valley(address: "/?valley={seed}")
  wait(1s)
  Sitting { tab, today: Day(Valley(seed)) }
}

pub fn Sitting.right_click(edit self, at: Vector) {
  right_click_at(@tab, at)
  _ = @today.lay_or_lift(at)
  @hand = none
}

// Drags a plank by its tag, lets go, and takes the mouse out of the picture.
pub fn Sitting.drag(edit self, plank: Plank, to: Vector) -> Plank {
  drag_between(@tab, plank.middle(@today.valley.canal), to)
  @hand = none
  @today.slide(plank, to)
}

pub fn Sitting.hold_paddle(edit self, at: Vector) {
  point_to(@tab, at)
  @hand = at
}

pub fn Sitting.play_seconds(edit self, seconds: Int) {
  for _ in 0..seconds * 4 { _ = @work_out_frame() }
  @let_page_catch_up(seconds * 4)
}

// Where each drop in the canal is in this frame, which falls between two ticks.
pub fn Sitting.positions_of_drops(self) -> List<Vector> {
  @today.water.in_canal.map(drop => drop.position + drop.velocity * @seconds_owed)
}

// Plays up to the next frame in which a gate moves, and gives the farms whose gates did.
pub fn Sitting.play_until_gates_move(edit self) -> List<Farm> {
  var moved = List<Farm>(), frames = 0
  while moved.is_empty() {
    expect not @today.is_over()
    frames += 1
    for event in @work_out_frame() {
      if event is :gate_moved(farm) { moved.push(farm) }
    }
  }

  @let_page_catch_up(frames)
  moved
}

// A frame is a quarter of a second.
fn Sitting.work_out_frame(edit self) -> List<Event> {
  var events = List<Event>()
  @seconds_owed += 0.25
  while @seconds_owed > 0.0 and not @today.is_over() {
    events.append(@today.advance(@hand))
    @seconds_owed -= 1.0 / 30.0
  }

  events
}

fn Sitting.let_page_catch_up(self, frames: Int) {
  wait(250ms * frames)
  water = @today.water
  expect figures(@tab, ".share b") == water.in_fields.map(share => Int(share))
  expect totals(@tab) == [water.in_canal.size, water.in_fields.sum(), water.lost_to_sun, 700]
  expect @tab.texts(css(".gate")).map(word => word == "open") == @today.gates
}
