// The browser's sound. It's behind a port, so that a test can listen.
import browser

pub port Speaker {
  // Asks the browser for sound, and says whether a note would be heard now.
  wake() -> Bool

  // Plays a note that slides between two pitches as it fades.
  play(from: F64, to: F64, seconds: F64, loudness: F64)
}

var audio: AudioContext? = none

// A browser allows sound only after a click, a key press or the end of a touch.
fn is_too_early() -> Bool {
  window.supports("UserActivation") and not window.navigator.user_activation.has_been_active
}

fn open_audio() -> AudioContext? {
  if @audio is none and window.supports("AudioContext") { @audio = AudioContext() }
  @audio
}

// A request that the browser doesn't allow is never answered, so each replaces the last.
action resume(context: AudioContext) {
  restart if running

  await context.resume() catch _ {}  // The game is then silent.
}

pub data WebAudio {}

pub WebAudio is Speaker {
  fn wake(self) -> Bool {
    if is_too_early() { return false }
    context = open_audio() else return false
    if context.state == :running { return true }
    resume(context)
    false
  }

  fn play(self, from: F64, to: F64, seconds: F64, loudness: F64) {
    context = open_audio() else return
    now = context.current_time
    tone = OscillatorNode(context)
    tone.frequency.set_value_at_time(from, now)
    tone.frequency.exponential_ramp_to_value_at_time(to, now + seconds / 3.0)
    volume = GainNode(context)
    volume.gain.set_value_at_time(loudness, now)
    volume.gain.exponential_ramp_to_value_at_time(0.001, now + seconds)
    tone.connect(volume)
    volume.connect(context.destination)
    tone.start(now)
    tone.stop(now + seconds)
  }
}
