// Each farmer's share and gate, and what the player has made of their habit.
import json { Json }
import storage

import ./asking { is_sure }
import ./button { Button }
import ./game
import ./pausing { Pausing }
import ./picture/fields { flood_blue }
import ./rules/guesses { Guess, Note, right_guess }
import ./rules/neighbors { neighbor_at }
import ./rules/valley { Seed }
import ./rules/water { Farm, fair_share, farm_count }

// Guesses outlast the day and the visit, so that a second try at a valley starts from what the
// first one taught.
data Book { notes: Map<(Seed, Farm), Note> = Map() }
Book is Json

fn Book.erase(edit self, seed: Seed) {
  // That valley's page is left blank, and every other is as it was.
  claim every page: Seed, farm: Farm {
    @notes.get((page, farm)) == if page == seed { none } else { (old @notes).get((page, farm)) }
  }

  @notes.retain((line, _) => line.0 != seed)
}

live book = storage.slot("notebook", Book {})

// The valleys whose answers were asked for. These aren't saved, and leave the guesses as they were.
var revealed = Set<Seed>()

fn note_for(farm: Farm) -> Note {
  valley = game.today.valley
  if @revealed.has(valley.seed) {
    return Note { guess: right_guess(valley.habits[farm]), is_checked: true }
  }

  @book.value.notes.get((valley.seed, farm)) else Note {}
}

fn write_down(farm: Farm, note: Note) {
  seed = game.today.valley.seed
  @book.change(it => it.notes[(seed, farm)] = note)
}

pub fn erase(seed: Seed) {
  @book.change(it => it.erase(seed))
  _ = @revealed.swap_remove(seed)
}

action ask_to_erase() {
  skip if running

  seed = game.today.valley.seed
  if await is_sure("Erase your guesses for valley {seed}?", "They can't be brought back.") {
    erase(seed)
  }
}

pub view Notebook() {
  <ol class="notebook" aria-label="The neighbors, from the spring down" tabindex="-1">
    for farm in 0..farm_count { <Entry farm={farm}/> }
  </ol>
  if game.phase == :harvest {
    <Button class="small" on.press={@revealed.add(game.today.valley.seed)}>"Show habits"</Button>
  }
  <Button class="small" on.press={ask_to_erase()}>"Erase guesses"</Button>
}

view Entry(farm: Farm) {
  live who = neighbor_at(farm)
  live drops = game.today.water.in_fields[farm]

  // Past a fair share, the bar stands for all of the field's drops, so any flood fits.
  live fair_percent = F64(min(@drops, fair_share)) * 100.0 / F64(max(@drops, fair_share))

  <li class.fair={@drops >= fair_share}>
    <strong>{@who.title}</strong>
    <span class="bar">
      <span style.width="{@fair_percent}%" style.background-color={@who.color}></span>
      if @drops > fair_share {
        <span class="excess" style.background-color={flood_blue}></span>
      }
    </span>
    <span class="share"><b>"{@drops}"</b>" of {fair_share}"</span>
    <span class="gate" class.open={game.today.gates[farm]}>
      if game.today.gates[farm] { "open" } else { "shut" }
    </span>
    <HabitGuess farm={farm}/>
  </li>
}

view HabitGuess(farm: Farm) {
  live name = neighbor_at(farm).title
  live guess = note_for(farm).guess
  live mark = note_for(farm).mark(game.today.valley.habits[farm])

  <div class="habit" aria-live="polite">
    if @mark == :right {
      <p class="known">"✓ {@guess.wording}"</p>
    } else {
      <Pausing>
        <select
          aria-label="{@name}'s habit"
          value={@guess}
          on.change={write_down(farm, Note { guess: value })}
        >
          for choice in Guess.all { <option value={choice.name}>{choice.wording}</option> }
        </select>
      </Pausing>
      <Button
        class="small"
        aria-label="Check {@name}'s habit"
        disabled={@guess == :unsure}
        on.press={write_down(farm, Note { guess: @guess, is_checked: true })}
      >
        "Check"
      </Button>
      if @mark == :wrong { <small>"Not quite. Keep watching."</small> }
    }
  </div>
}
