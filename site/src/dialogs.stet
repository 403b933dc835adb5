// What a question or Help does to the game, as it opens and as it closes.
import browser

import ./game
import ./hand

pub type Kind = question | help

const longest_double_click = 500.0  // In milliseconds.

var closed_at: F64? = none

// Either kind pauses the day, and leaves it paused.
pub fn opening(kind: Kind) {
  game.pause()

  // A no has to leave the day as it was, so no plank may slide behind a question. Help promises no
  // such thing, and a finger keeps its hold.
  if kind == :question { hand.end_all_holds() }
}

pub fn closing() { @closed_at = window.performance.now() }

// Whether a press on the picture may be the second half of a double click on a dialog's button.
// This goes by when the press was made, which on a busy page is well before it's heard.
pub fn closed_just_before(time_stamp: F64) -> Bool {
  time_stamp - (@closed_at else return false) < longest_double_click
}
