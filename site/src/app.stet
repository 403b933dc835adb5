// Seven Gates, Seven Neighbors: herd seven hundred drops down a canal, and share them out fairly.
import icons { Icon }

import ./accounts { Accounts }
import ./game
import ./stage { Stage }

view Page() {
  <main class="light">
    <header>
      <h1>"Seven Gates, Seven Neighbors"</h1>
      <MainButton/>
    </header>
    <div class="stage"><Stage/></div>
    <aside><Accounts/></aside>
  </main>
}

view MainButton() {
  <button
    class="primary"
    on.click={if game.phase == :playing { game.pause() } else { game.play() }}
  >
    <Icon name={if game.phase == :playing { icons.pause } else { icons.play }}/>
    match game.phase {
      :dawn => "Let the water go"
      :playing => "Pause"
      :paused | :harvest => "Go on"
    }
  </button>
}
