// Seven Gates, Seven Neighbors: herd seven hundred drops down a canal, and share them out fairly.
import widgets/shortcuts { Command }
import widgets/toasts

import ./accounts { Accounts }
import ./controls { Controls }
import ./game
import ./hand
import ./harvest { HarvestPicture }
import ./notebook { Notebook }
import ./rules/advice { advice_for }
import ./stage { Stage }
import ./valley_picker { ValleyPicker }

type Shortcut = slap | pause

const commands = [
  Command { id: Shortcut.slap, label: "Slap the water", keys: "s" },
  Command { id: Shortcut.pause, label: "Pause, or go on", keys: "p" },
]

var listener = shortcuts.Listener()

fn press_key(event: KeyEvent) {
  if game.phase == :playing { hand.press_key(event) }
  match @listener.press(event, commands) else return {
    :slap => game.slap()
    :pause => game.play_or_pause()
  }
}

view Page() {
  <main class="light" on.keydown={press_key(event)} on.keyup={hand.release_key(event)}>
    <header>
      <h1>"Seven Gates, Seven Neighbors"</h1>
      <Controls/>
    </header>
    <div class="stage">
      if game.phase == :harvest { <HarvestPicture/> } else { <Stage/> }
    </div>
    <aside>
      <Accounts/>
      <p class="advice" role="status">
        if game.phase == :harvest { "{harvest.summary()}" } else { "{advice_for(game.today)}" }
      </p>
      <Notebook/>
      <ValleyPicker/>
    </aside>
    <toasts.ToastList/>
  </main>
}
