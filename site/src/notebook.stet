// Each farmer's share and gate, and what the player has made of their habit.
import ./game
import ./rules/guesses { Guess, right_guess }
import ./rules/neighbors { neighbor_at }
import ./rules/valley { Seed }
import ./rules/water { Farm, fair_share, farm_count }

// Guesses outlast the day, so that a second try at a valley starts from what the first one taught.
var guesses = Map<(Seed, Farm), Guess>()

fn guess_for(farm: Farm) -> Guess { @guesses.get((game.today.valley.seed, farm)) else :unsure }
fn write_down(farm: Farm, guess: Guess) { @guesses[(game.today.valley.seed, farm)] = guess }
fn truth_about(farm: Farm) -> Guess { right_guess(game.today.valley.habits[farm]) }

fn reveal_habits() {
  for farm in 0..farm_count { write_down(farm, truth_about(farm)) }
}

pub view Notebook() {
  <ol class="notebook" aria-label="The neighbors, from the spring down" tabindex="-1">
    for farm in 0..farm_count { <Entry farm={farm}/> }
  </ol>
  if game.phase == :harvest {
    <button class="small" on.click={reveal_habits()}>"Show habits"</button>
  }
}

view Entry(farm: Farm) {
  live who = neighbor_at(farm)
  live drops = game.today.water.in_fields[farm]

  <li class.fair={@drops >= fair_share}>
    <strong>{@who.title}</strong>
    <span class="bar">
      <span
        style.width="{min(@drops * 100 / fair_share, 100)}%"
        style.background-color={@who.color}
      ></span>
    </span>
    <span class="share"><b>"{@drops}"</b>" of {fair_share}"</span>
    <span class="gate" class.open={game.today.gates[farm]}>
      if game.today.gates[farm] { "open" } else { "shut" }
    </span>
    <Habit farm={farm}/>
  </li>
}

view Habit(farm: Farm) {
  live guess = guess_for(farm)

  <div class="habit" aria-live="polite">
    if @guess == truth_about(farm) {
      <p class="known">"✓ {@guess.wording}"</p>
    } else {
      <select
        aria-label="{neighbor_at(farm).title}'s habit"
        value={@guess}
        on.focus={game.pause()}
        on.change={write_down(farm, value)}
      >
        for choice in Guess.all { <option value={choice.name}>{choice.wording}</option> }
      </select>
      if @guess != :unsure { <small>"Not quite. Keep watching."</small> }
    }
  </div>
}
