// Seven Gates, Seven Neighbors: herd seven hundred drops down a canal, and share them out fairly.
import icons { Icon }
import widgets/shortcuts { Command }

import ./accounts { Accounts }
import ./game
import ./hand
import ./notebook { Notebook }
import ./rules/advice { advice_for }
import ./stage { Stage }

type Shortcut = slap | pause

const commands = [
  Command { id: Shortcut.slap, label: "Slap the water", keys: "s" },
  Command { id: Shortcut.pause, label: "Pause, or go on", keys: "p" },
]

var listener = shortcuts.Listener()

fn press_key(event: KeyEvent) {
  if game.phase == :playing { hand.press_key(event) }
  match @listener.press(event, commands) else return {
    :slap => game.slap()
    :pause => play_or_pause()
  }
}

fn play_or_pause() {
  if game.phase == :playing { game.pause() } else { game.play() }
}

view Page() {
  <main class="light" on.keydown={press_key(event)} on.keyup={hand.release_key(event)}>
    <header>
      <h1>"Seven Gates, Seven Neighbors"</h1>
      <MainButton/>
    </header>
    <div class="stage"><Stage/></div>
    <aside>
      <Accounts/>
      <p class="advice" role="status">{advice_for(game.today)}</p>
      <Notebook/>
    </aside>
  </main>
}

view MainButton() {
  <button class="primary" on.click={play_or_pause()}>
    <Icon name={if game.phase == :playing { icons.pause } else { icons.play }}/>
    match game.phase {
      :dawn => "Let the water go"
      :playing => "Pause"
      :paused | :harvest => "Go on"
    }
  </button>
}
