// The habits as a player would write them down. Whose beans are watched is plain from the picture.
import ./habits { Habit }

pub table Guess | wording: Str {
  unsure        | "What's the habit?"
  envious       | "Opens if a neighbor's beans are taller"
  proud         | "Opens if a neighbor is 2 leaves ahead"
  dainty        | "Shuts while their feet are wet"
  copycat       | "Copies the gate upstream"
  contrary      | "Does the opposite of the gate upstream"
  sneaky        | "Shuts while the paddle is near"
  shady         | "Opens while a cloud hides the sun"
  patient       | "Waits, and opens when water is near"
}

pub table right_guess(habit: Habit) -> Guess {
  :envious(_) => :envious
  :proud(_)   => :proud
  :dainty     => :dainty
  :copycat    => :copycat
  :contrary   => :contrary
  :sneaky     => :sneaky
  :shady      => :shady
  :patient    => :patient
}
