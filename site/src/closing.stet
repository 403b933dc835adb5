// The moment after a question or Help closes, when a press on the picture may be the second half
// of a double click.
import browser

const longest_double_click = 500.0  // In milliseconds.

var closed_at: F64? = none

pub fn note_now() { @closed_at = window.performance.now() }

// This goes by when the press was made, which on a busy page is well before it's heard.
pub fn was_just_before(time_stamp: F64) -> Bool {
  time_stamp - (@closed_at else return false) < longest_double_click
}
