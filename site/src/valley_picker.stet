// Chooses the valley. Its seed is kept in the address, so a link shows a friend the same one.
import icons { Icon }
import router

import ./game
import ./rules/valley { Seed, last_seed }
import ./rules/winnable { deal_valley, winnable }

fn go_to(seed: Int) {
  if seed != game.seed { router.push("?valley={seed}") }
}

fn shuffle() { go_to(deal_valley(game.seed)) }

pub view ValleyPicker() {
  var typed: Seed? = game.seed

  task follow_address {
    restart on game.seed

    @typed = game.seed
  }

  <form class="valley-picker" on.submit={if @typed is some(seed) { go_to(seed) }}>
    <label>"Valley" <input inputmode="numeric" value={edit @typed} on.focus={game.pause()}/></label>
    <button class="small" disabled={@typed is none or @typed == game.seed}>"Go"</button>
    <button class="small" type="button" on.click={shuffle()}>
      <Icon name={icons.dices}/>"New valley"
    </button>
    if not winnable.has(game.seed) { <small>"No win is known for this valley."</small> }
    if @typed is none {
      <small class="danger" role="alert">"Choose a valley from 1 to {last_seed}."</small>
    }
  </form>
}
