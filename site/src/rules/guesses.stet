// The habits as a player would write them down. Whose beans are watched is plain from the picture.
import json { Json }

import ./habits { Habit }

pub table Guess | wording: Str {
  unsure        | "What's the habit?"
  envious       | "Opens if a neighbor's beans are taller"
  proud         | "Opens if a neighbor is 2 leaves ahead"
  dainty        | "Shuts while their feet are wet"
  copycat       | "Copies the gate upstream"
  contrary      | "Does the opposite of the gate upstream"
  sneaky        | "Shuts while the paddle is near"
  shady         | "Opens while a cloud hides the sun"
  patient       | "Waits, and opens when water is near"
}

pub Guess is Json

pub table right_guess(habit: Habit) -> Guess {
  :envious(_) => :envious
  :proud(_)   => :proud
  :dainty     => :dainty
  :copycat    => :copycat
  :contrary   => :contrary
  :sneaky     => :sneaky
  :shady      => :shady
  :patient    => :patient
}

// What the player has written about one farmer. A keyboard picks every choice that it passes on the
// way to another, so a guess isn't marked until the player asks for that.
pub data Note { guess: Guess = :unsure, is_checked: Bool = false }
pub Note is Json

pub type Mark = unmarked | right | wrong

pub fn Note.mark(self, habit: Habit) -> Mark {
  claim (result == :unmarked) == not @is_checked
  claim (result == :right) == (@is_checked and @guess == right_guess(habit))

  if not @is_checked { return :unmarked }
  if @guess == right_guess(habit) { :right } else { :wrong }
}
