// Farmers visibly look at whatever they're reacting to. These tests read that off the canvas.
import test_tabs { BrowserTab }

import ./helpers/colors { color_at, is_like, shows }
import ./helpers/sitting { Sitting }
import ./picture/crayon { ink, leaf_green, wood }
import ./picture/gaze { eyes_of, target_of }
import ./picture/weather { sun_yellow }
import ./rules/habits { Habit }
import ./rules/neighbors { neighbor_at }
import ./rules/valley { Seed }
import ./rules/vector { Vector, heading, xy }
import ./rules/water { Farm }

with test_tabs

// A line of sight on the canvas.
data Look { tab: BrowserTab, eyes: Vector, target: Vector }

fn look_of(sitting: Sitting, farm: Farm) -> Look {
  target = target_of(sitting.today, farm) else panic("it's in the picture")
  Look { tab: sitting.tab, eyes: eyes_of(sitting.today, farm), target }
}

fn Look.along(self, distance: F64) -> Vector { @eyes + (@target - @eyes).with_length(distance) }

fn Look.has_pupils(self) -> Bool {
  [xy(-7.5, -2.0), xy(7.5, -2.0)].all(eye => {
    shows(@tab, @along(8.0) + eye, "#1d1512") and shows(@tab, @along(1.5) + eye, "#ffffff")
  })
}

// The dots are 15 apart, and march along. This looks for seven of them, from the first to the last,
// of which two may be behind a farmer.
fn Look.has_dots(self) -> Bool {
  last = ((@eyes.distance_to(@target) - 59.0) / 15.0).to_int_clamped(0, 100)
  for offset in 0..15 {
    dots = List.filled_by(7, sixth => @along(F64(28 + offset + last * sixth / 6 * 15)))
    seen = dots.map(dot => is_like(color_at(@tab, dot), ink))
    if seen.count(it => it) >= 5 and (seen[5] or seen[6]) { return true }
  }

  false
}

fn Look.has_ring(self, color: Str) -> Bool {
  ways = List.filled_by(12, hour => heading(F64(hour) * 0.5236))
  ways.count(way => shows(@tab, @target + xy(way.x * 30.0, way.y * 25.0), color)) >= 7
}

// A stalk winds round its pole, and sways.
fn has_beans(tab: BrowserTab, on_pole: Vector) -> Bool {
  [-5.0, -2.5, 2.5, 5.0].any(x => shows(tab, on_pole + xy(x, 0.0), leaf_green))
}

// Whether what's drawn at the line's end is the thing that the habit is about.
fn Look.ends_on_subject(self, habit: Habit) -> Bool {
  match habit {
    :envious(_) | :proud(_) =>
      has_beans(@tab, @target) and not has_beans(@tab, @target - xy(0.0, 14.0))
    :dainty =>
      shows(@tab, @target - xy(10.0, 0.0), ink) and shows(@tab, @target + xy(10.0, 0.0), ink)
    :copycat | :contrary => [-21.0, 21.0].all(post => shows(@tab, @target + xy(post, -10.0), wood))
    :sneaky => shows(@tab, @target, "#c2281f")
    :shady => [sun_yellow, "#ffffff"].any(color => shows(@tab, @target, color))
    :patient => [-3.0, 0.0, 3.0].any(x => {
      color = color_at(@tab, @target + xy(x, 0.0))
      color.r < 130 and color.b > color.r + 60
    })
  }
}

fn expect_watching(sitting: Sitting, farm: Farm) {
  (look, habit) = (look_of(sitting, farm), sitting.today.valley.habits[farm])
  expect look.has_pupils()
  expect look.ends_on_subject(habit)

  // The line from a farmer's eyes to their own feet is behind them.
  if habit != :dainty { expect look.has_dots() }
}

// Checks the next farmers whose gates move, in the very frame that they do. Gives their farms.
fn watch_gates_move(edit sitting: Sitting) -> List<Farm> {
  moved = sitting.play_until_gates_move()
  for farm in moved {
    expect_watching(sitting, farm)
    expect look_of(sitting, farm).has_ring(neighbor_at(farm).color)
  }

  moved
}

// Watches every gate, until those of these habits have each both opened and shut.
fn watch_valley(seed: Seed, habits: [Habit]) {
  var sitting = Sitting(seed), moved = List<Habit>()
  while habits.any(habit => moved.count(it => it == habit) < 2) {
    for farm in watch_gates_move(edit sitting) { moved.push(sitting.today.valley.habits[farm]) }
  }
}

test "whenever a gate moves, its farmer's pupils, dotted line and ring all show why" {
  set_time_limit(5m)
  watch_valley(12, [:shady, :proud(0), :copycat, :contrary, :dainty, :patient])
}

test "in a mirrored valley too, and for those who watch the beans downstream" {
  set_time_limit(5m)
  watch_valley(9, [:proud(1), :envious(5)])
}

// In valley 10, Rosa is the sneaky one.
test "the sneaky farmer's eyes follow the paddle, and ring it as it comes and goes" {
  set_time_limit(2m)
  var sitting = Sitting(10)
  for (paddle, is_open) in [(xy(470.0, 310.0), false), (xy(200.0, 140.0), true)] {
    sitting.hold_paddle(paddle)
    expect watch_gates_move(edit sitting) == [0] and sitting.today.gates[0] == is_open
  }

  // The ring has faded after two seconds, but she goes on watching.
  for paddle in [xy(640.0, 140.0), xy(100.0, 500.0)] {
    sitting.hold_paddle(paddle)
    sitting.play_seconds(2)
    expect_watching(sitting, 0)
    expect not look_of(sitting, 0).has_ring(neighbor_at(0).color)
  }

  earlier = Look { ..look_of(sitting, 0), target: xy(640.0, 140.0) }
  expect not earlier.has_pupils() and not earlier.has_dots()
}

test "with no paddle in the picture, the sneaky farmer looks to each side for it" {
  set_time_limit(2m)
  sitting = Sitting(10)
  eyes = eyes_of(sitting.today, 0)
  for side in [-1.0, 1.0] {
    glance = Look { tab: sitting.tab, eyes, target: eyes + xy(side, 0.0) }
    expect test_tabs.becomes_true(4s, () => glance.has_pupils())
  }
}
