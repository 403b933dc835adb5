// Chooses the valley. Its seed is kept in the address, so a link shows a friend the same one.
import icons { Icon }
import router

import ./asking { may_end_day }
import ./button { Button }
import ./game
import ./pausing { Pausing }
import ./rules/valley { Seed, last_seed }
import ./rules/winnable { deal_valley, winnable }

fn go_to(seed: Int) { router.push("?valley={seed}") }

action shuffle() {
  skip if running

  if await may_end_day("Go to a new valley?") { go_to(deal_valley(game.seed)) }
}

pub view ValleyPicker() {
  var typed: Seed? = game.seed

  task follow_address {
    restart on game.seed

    @typed = game.seed
  }

  // After a no, the field has the number of the valley on show again.
  action go_to_typed() {
    skip if running

    seed = @typed else return
    if seed == game.seed { return }
    if await may_end_day("Go to valley {seed}?") { go_to(seed) } else { @typed = game.seed }
  }

  <form class="valley-picker" on.submit={go_to_typed()}>
    <label>"Valley" <Pausing><input inputmode="numeric" value={edit @typed}/></Pausing></label>
    <Button class="small" disabled={@typed is none or @typed == game.seed} on.press={go_to_typed()}>
      "Go"
    </Button>
    <Button class="small" on.press={shuffle()}>
      <Icon name={icons.dices}/>"New valley"
    </Button>
    if not winnable.has(game.seed) { <small>"No win is known for this valley."</small> }
    if @typed is none {
      <small class="danger" role="alert">"Choose a valley from 1 to {last_seed}."</small>
    }
  </form>
}
