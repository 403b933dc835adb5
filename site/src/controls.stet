// The buttons that start, stop and end the day.
import icons { Icon }

import ./asking { may_end_day }
import ./button { Button }
import ./chimes
import ./game
import ./harvest
import ./help { Help }
import ./rules/planks { plank_count }
import ./rules/verdict { verdict_on }

action ask_to_harvest() {
  skip if running

  is_won = verdict_on(game.today.water.in_fields) == :feast
  if is_won or await may_end_day("Harvest now?") { game.harvest_now() }
}

action ask_to_start_over() {
  skip if running

  if await may_end_day("Start over?") { game.start_over() }
}

pub view Controls() {
  <div class="controls">
    <MainButton/>
    <PlankButton/>
    <Button class="small" disabled={game.phase is :dawn | :harvest} on.press={ask_to_harvest()}>
      "Harvest now"
    </Button>
    <Button class="small" disabled={game.phase == :dawn} on.press={ask_to_start_over()}>
      "Start over"
    </Button>
    <Help/>
    <Button
      class="small ghost"
      aria-label="Sound"
      aria-pressed={chimes.is_on}
      on.press={chimes.toggle()}
    >
      <Icon name={if chimes.is_on { icons.volume_2 } else { icons.volume_x }}/>
    </Button>
  </div>
}

view MainButton() {
  <Button
    class="primary"
    on.press={if game.phase == :harvest { harvest.save_picture() } else { game.play_or_pause() }}
  >
    match game.phase {
      :dawn => { <Icon name={icons.play}/> "Let the water go" }
      :playing => { <Icon name={icons.pause}/> "Pause" }
      :paused => { <Icon name={icons.play}/> "Go on" }
      :harvest => { <Icon name={icons.download}/> "Save the picture" }
    }
  </Button>
}

// It works with none in hand too, to lift one.
view PlankButton() {
  live in_hand = plank_count - game.today.planks.size

  <Button
    class="small plank"
    aria-label="Plank, {@in_hand} in hand"
    aria-pressed={game.is_plank_next and game.phase != :harvest}
    disabled={game.phase == :harvest}
    on.press={game.toggle_plank()}
  >
    "Plank "<b>"{@in_hand}"</b>
  </Button>
}
