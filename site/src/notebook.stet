// Each farmer's share and gate, and what the player has made of their habit.
import ./game
import ./rules/guesses { Guess, Note, right_guess }
import ./rules/neighbors { neighbor_at }
import ./rules/valley { Seed }
import ./rules/water { Farm, fair_share, farm_count }

// Guesses outlast the day, so that a second try at a valley starts from what the first one taught.
var notes = Map<(Seed, Farm), Note>()

fn note_for(farm: Farm) -> Note { @notes.get((game.today.valley.seed, farm)) else Note {} }
fn write_down(farm: Farm, note: Note) { @notes[(game.today.valley.seed, farm)] = note }

fn reveal_habits() {
  for farm in 0..farm_count {
    write_down(farm, Note { guess: right_guess(game.today.valley.habits[farm]), is_checked: true })
  }
}

pub view Notebook() {
  <ol class="notebook" aria-label="The neighbors, from the spring down" tabindex="-1">
    for farm in 0..farm_count { <Entry farm={farm}/> }
  </ol>
  if game.phase == :harvest {
    <button class="small" on.click={reveal_habits()}>"Show habits"</button>
  }
}

view Entry(farm: Farm) {
  live who = neighbor_at(farm)
  live drops = game.today.water.in_fields[farm]

  <li class.fair={@drops >= fair_share}>
    <strong>{@who.title}</strong>
    <span class="bar">
      <span
        style.width="{min(@drops * 100 / fair_share, 100)}%"
        style.background-color={@who.color}
      ></span>
    </span>
    <span class="share"><b>"{@drops}"</b>" of {fair_share}"</span>
    <span class="gate" class.open={game.today.gates[farm]}>
      if game.today.gates[farm] { "open" } else { "shut" }
    </span>
    <Habit farm={farm}/>
  </li>
}

view Habit(farm: Farm) {
  live name = neighbor_at(farm).title
  live guess = note_for(farm).guess
  live mark = note_for(farm).mark(game.today.valley.habits[farm])

  <div class="habit" aria-live="polite">
    if @mark == :right {
      <p class="known">"✓ {@guess.wording}"</p>
    } else {
      <select
        aria-label="{@name}'s habit"
        value={@guess}
        on.focus={game.pause()}
        on.change={write_down(farm, Note { guess: value })}
      >
        for choice in Guess.all { <option value={choice.name}>{choice.wording}</option> }
      </select>
      <button
        class="small"
        aria-label="Check {@name}'s habit"
        disabled={@guess == :unsure}
        on.click={write_down(farm, Note { guess: @guess, is_checked: true })}
      >
        "Check"
      </button>
      if @mark == :wrong { <small>"Not quite. Keep watching."</small> }
    }
  </div>
}
