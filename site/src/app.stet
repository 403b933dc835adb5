// Seven Gates, Seven Neighbors: herd seven hundred drops down a canal, and share them out fairly.
import router
import widgets/dialog
import widgets/shortcuts
import widgets/toasts

import ./accounts { Accounts, TimeLeft }
import ./asking
import ./chimes
import ./controls { Controls }
import ./game
import ./hand
import ./harvest { HarvestPicture }
import ./help
import ./notebook { Notebook }
import ./rules/advice { advice_for }
import ./rules/verdict
import ./speaker { Speaker, WebAudio }
import ./stage { Stage }
import ./title { Title }
import ./valley_picker { ValleyPicker }

with Speaker = WebAudio {}

// Every note goes through the one function that's proved to ask first.
claim never uses Speaker.play except [chimes.chime]

// No control ends a day without the player's leave, unless it's to harvest one that's won.
claim before router.push(_) { asking.may_end_day returned true }
claim before game.start_over() { asking.may_end_day returned true }

claim before game.harvest_now() {
  asking.may_end_day returned true or verdict.verdict_on returned :feast
}

claim before notebook.erase(_) { asking.is_sure returned true }

// No plank is still held behind a question.
claim before dialog.confirm(_) { hand.end_all_holds called }

var listener = shortcuts.Listener()

fn press_key(event: KeyEvent) {
  if game.phase == :playing { hand.press_key(event) }
  match @listener.press(event, help.commands) else return {
    :slap => game.slap()
    :plank => if not event.repeat { game.lay_or_lift_at_paddle() }
    :pause => if not event.repeat { game.play_or_pause() }
  }
}

view Page() {
  <main class="light" on.keydown={press_key(event)} on.keyup={hand.release_key(event)}>
    <header>
      <Title/>
      <Controls/>
    </header>
    <div class="stage">
      if game.phase == :harvest { <HarvestPicture/> } else { <Stage/> }
    </div>
    <aside>
      <p class="turn-phone">"Turn your phone sideways for a bigger valley."</p>
      <Accounts/>
      <TimeLeft/>
      <p class="advice" role="status">
        if game.phase == :harvest { "{harvest.summary()}" } else { "{advice_for(game.today)}" }
      </p>
      <Notebook/>
      <ValleyPicker/>
    </aside>
    <dialog.ConfirmDialog/>
    <toasts.ToastList/>
  </main>
}
