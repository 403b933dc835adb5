// Sound. Each field has a note of a pentatonic scale, so the ear can tell where the water is going.
import browser

import ./rules/day { Event }
import ./rules/water { fair_share }

const notes = [392.0, 440.0, 523.25, 587.33, 659.25, 783.99, 880.0]

pub var is_on = true

// A browser allows sound only after a click or a key press, so this is made for the first note.
var audio: AudioContext? = none

pub fn toggle() { @is_on = not @is_on }

pub fn announce(event: Event) {
  match event {
    :entered(_, farm, stroke) if stroke + 1 == fair_share => {
      for step in [1.0, 1.5, 2.0] { chime(notes[farm] * step, notes[farm] * step, 1.4, 0.06) }
    }
    :entered(_, farm, _) => chime(notes[farm] * 0.7, notes[farm], 0.14, 0.035)
    :gate_moved(_) => chime(260.0, 140.0, 0.1, 0.1)
    :evaporated(_) => {}
  }
}

pub fn splash() { chime(420.0, 90.0, 0.25, 0.12) }

// A note that slides between two pitches as it fades.
fn chime(from: F64, to: F64, seconds: F64, loudness: F64) {
  if not @is_on { return }
  if @audio is none and window.supports("AudioContext") { @audio = AudioContext() }
  context = @audio else return
  now = context.current_time
  tone = OscillatorNode(context)
  tone.frequency.set_value_at_time(from, now)
  tone.frequency.exponential_ramp_to_value_at_time(to, now + seconds / 3.0)
  volume = GainNode(context)
  volume.gain.set_value_at_time(loudness, now)
  volume.gain.exponential_ramp_to_value_at_time(0.001, now + seconds)
  tone.connect(volume)
  volume.connect(context.destination)
  tone.start(now)
  tone.stop(now + seconds)
}
