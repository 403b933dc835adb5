// Sound. Each field has a note of a pentatonic scale, so the ear can tell where the water is going.
import ./rules/day { Event }
import ./rules/water { fair_share }
import ./speaker { Speaker }

const notes = [392.0, 440.0, 523.25, 587.33, 659.25, 783.99, 880.0]

pub var is_on = true

pub fn toggle() {
  @is_on = not @is_on
  warm_up()
}

// The speaker takes a moment to wake, so this saves the first note.
pub fn warm_up() {
  if @is_on { _ = Speaker.wake() }
}

pub fn announce(event: Event) {
  match event {
    :entered(_, farm, stroke) if stroke + 1 == fair_share => {
      for step in [1.0, 1.5, 2.0] { chime(notes[farm] * step, notes[farm] * step, 1.4, 0.06) }
    }
    :entered(_, farm, _) => chime(notes[farm] * 0.7, notes[farm], 0.14, 0.035)
    :gate_moved(_) => chime(260.0, 140.0, 0.1, 0.1)
    :evaporated(_) => {}
  }
}

pub fn splash() { chime(420.0, 90.0, 0.25, 0.12) }
pub fn thud() { chime(190.0, 70.0, 0.18, 0.16) }
pub fn pop() { chime(150.0, 330.0, 0.16, 0.1) }

pub fn chime(from: F64, to: F64, seconds: F64, loudness: F64) {
  // A browser holds back the notes that it can't play yet, and would later sound them all at once.
  claim before Speaker.play(_, _, _, _) { last Speaker.wake returned true }

  if @is_on and Speaker.wake() { Speaker.play(from, to, seconds, loudness) }
}
