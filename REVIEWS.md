# Reviews

## 2027-01-08, at 4cb65df

Two small bugs, both in the controls. None was found in the accounts, the habits or the drops' motion.

**Tried,** on the served page in Chromium: the six cases of "Slide a plank by its tag", two mouse buttons
at once, two fingers, keys alone, and keys behind a dialog. Also a tag held through sunset, 538 drops
squeezed between two planks, odd valley numbers, Back and Forward, saving the picture, two tabs, and a saved
notebook that's cut short. Some 7,000 random presses, moves and keys gave no panic and no wrong total. On
the rules alone, 60 whole days with some 21,000 slides put no drop across a plank, and none more than a
third of a unit over a bank. Not tried: other browsers, a real phone, and the sound.

### Bugs

Places are in the picture's units, in valley 2.

1. **While another mouse button is down, the left one neither takes hold of a tag nor lets go of it.**
   - Input: press the right button at (500, 800), which lays a plank there. Press the left button just
     before letting the right one go, and drag to (600, 790).
   - Right answer: the plank follows. README.md says that a press of the left button within 25 units of a
     tag's middle takes hold.
   - What it did: the plank stayed put. In play the mouse was still the paddle, and Idris shut his gate.
   - Input, for letting go: drag that tag to (520, 800), press the middle button, let the left one go, and
     move to (600, 790).
   - Right answer: the plank stays, since "letting go … leaves the plank where it has got to".
   - What it did: the plank followed to (601, 785), with the left button up. It does the same with the
     right button, if that's pressed too far from the plank to lift it.
2. **With only the keys, B at dawn lays a plank at the last day's paddle, which isn't shown.**
   - Input: keep the mouse off the picture. Press P, hold the up arrow for 0.3 seconds, choose Start over
     and Yes, and press B.
   - Right answer: nothing is laid, and the page says that the paddle isn't in the picture. README.md says
     so of "dawn with only the keys", and it's what B does on a fresh page and after a harvest.
   - What it did: with no paddle drawn, it laid a plank at (639, 332), and left two in hand. New valley
     does the same, in the other valley. The old paddle also comes back as the water is let go, so if it
     was left near Idris, he shuts at once.

### For the owner to decide

- **Should Pause work for a second finger?** While one finger holds the paddle, another's tap on Pause,
  Help, Harvest now or Start over does nothing, and the day runs on. Nor does Go on work while a finger
  holds a plank. The Plank button does work, so a player may expect the rest to.
- **Should Back ask before it ends a day?** README.md says that it doesn't. After a change of valley, Back
  in mid-day drops the day, and Forward gives a new dawn.
- **Should the page say why a held plank has stopped?** README.md says that napping drops can stop one for
  good. One that was pulled into the first bend stood there for a full minute, with no word from the page.
- **Should a link to a valley that doesn't exist say so?** `?valley=0` and `?valley=100000` show valley 1,
  with no notice, and leave the address as it was. Typing 0 in the field is refused with a reason.

## 2027-01-08, a second look, at 5984b05

Six more bugs, all in the page, and again none in the rules. The code is as it was, so the two above stand.

**Tried,** on the released site in Chromium: Help and the layout on screens from 320 by 256 up, double clicks
and taps, keys that meet the notebook or a dialog, a pen, turning a phone under a finger, and odd text in the
Valley field. Also dark mode and forced colors, storage that's blocked or full, a hidden tab, a processor
six times slower, a restart of the browser's graphics, and 120 new valleys in a row, which leaked no memory.
Over a whole day the sound was measured, and never clipped. On the rules alone, all 99,999 valleys have their
banks in the picture and their gates in order. In 100 whole days of slaps and planks, in valleys up to 99,999,
the sun took no drop from the shade or under a cloud, and no gate took one across a plank. Not tried: other
browsers, a real phone or pen (both were emulated), and listening.

### Bugs

Worst first. All are in valley 2, in a window of 1440 by 900 unless a size is given.

1. **If the browser's graphics restart, the drops vanish, and the harvest is saved as a black picture.**
   It's rare, but a driver's reset or a crash of the graphics process does it, and the page says nothing.
   - Input: start Chromium with `--enable-gpu --enable-gpu-rasterization --ignore-gpu-blocklist
     --use-gl=angle --use-angle=swiftshader --enable-unsafe-swiftshader`, so that a canvas is drawn as on a
     graphics card. Play a few seconds, pause, send the DevTools command `Browser.crashGpuProcess`, and go on.
     Then do the same at a harvest, and press Save the picture.
   - Right answer: the picture comes back, since the browser restores the canvas and the day is intact.
     README.md says that each drop in the canal is drawn, and that the harvest picture can be saved.
   - What it did: the day ran on with no canal, no soil, no title and none of its 673 drops, and each frame
     was smeared over the last. Start over didn't mend it, though New valley did bring back the valley. At
     the harvest the picture went blank, and harvest-in-valley-2.jpg was saved, all black.
2. **On a phone, Help opens at its end.**
   - Input: on a touch screen of 844 by 390, tap Help.
   - Right answer: it opens at "How to play", and the aim of the game.
   - What it did: it opened scrolled to the bottom, at "Slide a plank" and the three keys. The heading, the
     aim, Shoo, Watch, Split and Lay a plank were above the top. It also opened at the bottom at 390 by 844,
     at 360 by 740, and with a mouse at 1280 by 600.
3. **A double click on No sets the day running, and one on Yes skips the dawn.**
   - Input: play for a second, press Start over, and double-click No, with 0.1 to 0.3 seconds between clicks.
   - Right answer: the day stays paused. README.md says that No "leaves it paused and unchanged".
   - What it did: the day ran, and five seconds later Rosa had 20. A double click on Yes, for Start over or
     New valley, let the new day's water go, with no dawn in which to lay planks. Got it in Help, and Yes
     for Erase guesses, resume the day too. So does a double tap, wherever the button lies over the picture.
4. **With a finger, changing the last guess doesn't stop the clock.**
   - Input: on a touch screen of 390 by 844, let the water go, and choose a guess for Rosa, which pauses the
     day. Go on by dragging a finger over the picture. Tap Rosa's guess again, and wait ten seconds.
   - Right answer: the day pauses, as it did the first time, and as it does for Otto's guess. README.md
     doesn't give this rule, but notebook.tests does: "writing in it stops the clock".
   - What it did: the day ran on behind the open list, from 3:58 to 3:47, and Rosa got 35 drops.
5. **An arrow key that's let go while a guess's list is open stays down.**
   - Input: press P, and hold the left arrow. Click Rosa's guess, let the key go, choose a guess, and press
     Go on.
   - Right answer: the paddle stays put, since no key is down.
   - What it did: the paddle ran to the left edge, and the right arrow couldn't move it. After Start over, it
     ran from under the mouse to that edge again. Pressing the left arrow once more freed it.
6. **At dawn and in a pause, B doesn't always go by a mouse that's over the picture.**
   - Input: click at (600, 300), in the picture's units, and leave the mouse there. Hold the down arrow for
     0.7 seconds, and press P and then B. Or, in play, click Start over and Yes, and press B without moving
     the mouse, which is then over the picture.
   - Right answer: a plank by the mouse. README.md says that at dawn and in a pause "B goes by the mouse if
     that's over the picture".
   - What it did: the first laid it by the paddle, at (594, 534), on another reach of the canal. The owner
     may prefer that, and then it's README.md that's wrong. The second laid nothing, and said that the paddle
     isn't in the picture.

### For the owner to decide

- **Should the game's keys work just after a guess is chosen?** The guess keeps the keyboard, so P doesn't go
  on, and B does nothing. S changes the saved guess to "Shuts while their feet are wet", and the down arrow
  changes it too. That's how a browser's list behaves, and a click on the picture ends it.
- **Should the notebook's bars show in forced colors?** They vanish in that high-contrast mode. The figures
  beside them can still be read.
