// Listens to the page, in place of the browser's sound.
import ../speaker { Speaker }

// The pitch that a slap's note ends on.
pub const splash = 90.0

// Keeps the pitch that each note ends on. A browser that doesn't yet allow sound stops its clock,
// so the notes that it's given meanwhile are held back, and all start together.
pub shared type Ear {
  pub is_allowed: Bool = true,
  pub heard: List<F64> = [],
  pub held_back: Int = 0,
}

pub Ear is Speaker {
  fn wake(self) -> Bool { @is_allowed }

  fn play(edit self, _from: F64, to: F64, _seconds: F64, _loudness: F64) {
    if @is_allowed { @heard.push(to) } else { @held_back += 1 }
  }
}
