// The buttons that start, stop and end the day.
import icons { Icon }

import ./chimes
import ./game
import ./harvest
import ./help { Help }

pub view Controls() {
  <div class="controls">
    <MainButton/>
    <button class="small" disabled={game.phase is :dawn | :harvest} on.click={game.harvest_now()}>
      "Harvest now"
    </button>
    <button class="small" disabled={game.phase == :dawn} on.click={game.start_over()}>
      "Start over"
    </button>
    <Help/>
    <button
      class="small ghost"
      aria-label="Sound"
      aria-pressed={chimes.is_on}
      on.click={chimes.toggle()}
    >
      <Icon name={if chimes.is_on { icons.volume_2 } else { icons.volume_x }}/>
    </button>
  </div>
}

view MainButton() {
  <button
    class="primary"
    on.click={if game.phase == :harvest { harvest.save_picture() } else { game.play_or_pause() }}
  >
    match game.phase {
      :dawn => { <Icon name={icons.play}/> "Let the water go" }
      :playing => { <Icon name={icons.pause}/> "Pause" }
      :paused => { <Icon name={icons.play}/> "Go on" }
      :harvest => { <Icon name={icons.download}/> "Save the picture" }
    }
  </button>
}
