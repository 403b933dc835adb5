// How to play, and the keys.
import widgets/dialog
import widgets/shortcuts { Command }

import ./button { Button }
import ./dialogs

pub type Shortcut = slap | plank | pause

pub const commands = [
  Command { id: Shortcut.slap, label: "Slap the water", keys: "s" },
  Command { id: Shortcut.plank, label: "Lay or lift a plank, at the paddle", keys: "b" },
  Command { id: Shortcut.pause, label: "Pause, or go on", keys: "p" },
]

pub view Help() {
  var is_open = false

  fn open() {
    dialogs.opening(:help)
    @is_open = true
  }

  fn close() {
    @is_open = false
    dialogs.closing()
  }

  <Button class="small" on.press={open()}>"Help"</Button>
  if @is_open {
    <dialog.Dialog class="help stack" aria-label="How to play" on.close={close()}>
      // A dialog opens scrolled to its focus, so the heading has that in place of Got it.
      <h2 tabindex="-1" autofocus on.keydown.enter.prevent={close()}>"How to play"</h2>
      <p>
        "Get 70 drops into each of the seven fields before sunset, which is four minutes away. Each drop colors in one stroke. Blue strokes are drops too many."
      </p>
      <ul>
        <li>
          <b>"Shoo. "</b>
          "Move the paddle with the mouse, a finger or the arrow keys. Click to slap the water."
        </li>
        <li>
          <b>"Watch. "</b>
          "Each farmer has one habit, and looks at whatever sets it off. Write your guesses in the notebook, and check them there."
        </li>
        <li>
          <b>"Split. "</b>
          "Drops love an open gate. Hold the paddle in it to send them past, or midstream to dam them."
        </li>
        <li>
          <b>"Lay a plank. "</b>
          "You have three, and each stops every drop. Right-click the canal between Rosa's gate and Ines's, or press B, or press Plank and then the canal. Do the same on a plank to lift it. Its tag counts the drops behind it, up to the next plank."
        </li>
        <li>
          <b>"Slide a plank. "</b>
          "Drag its tag along the canal. It stops short of a gate or another plank, and can't pass a drop."
        </li>
        <li>
          <b>"Hold back. "</b>"Drops that you push into a shady bend nap there, safe from the sun."
        </li>
        <li>
          <b>"Bribe. "</b>
          "Beans grow a leaf for every 10 drops. A leaf too many may be just what opens the gate next door."
        </li>
      </ul>
      <shortcuts.Sheet commands={commands}/>
      <button class="primary" on.click={close()}>"Got it"</button>
    </dialog.Dialog>
  }
}
