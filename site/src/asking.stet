// The question that comes before anything that can't be undone.
import widgets/dialog

import ./dialogs
import ./game

pub fn is_sure(question: Str, detail: Str) -> Bool {
  claim if result { dialog.confirm returned true }

  dialogs.opening(:question)
  is_yes = await dialog.confirm(
    question,
    detail: detail,
    accept: "Yes",
    decline: "No",
    is_destructive: true,
  )

  dialogs.closing()
  is_yes
}

// At dawn and at the harvest, there's no day under way to lose.
pub fn may_end_day(question: Str) -> Bool {
  claim if result {
    (old game.phase) is :dawn | :harvest or dialog.confirm returned true
  }

  game.phase is :dawn | :harvest
    or await is_sure(question, "This day will end, and you can't go back to it.")
}
