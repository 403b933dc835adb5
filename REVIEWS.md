# Reviews

## 2027-01-08, at 4cb65df

Two small bugs, both in the controls. None was found in the accounts, the habits or the drops' motion.

**Tried,** on the served page in Chromium: the six cases of "Slide a plank by its tag", two mouse buttons
at once, two fingers, keys alone, and keys behind a dialog. Also a tag held through sunset, 538 drops
squeezed between two planks, odd valley numbers, Back and Forward, saving the picture, two tabs, and a saved
notebook that's cut short. Some 7,000 random presses, moves and keys gave no panic and no wrong total. On
the rules alone, 60 whole days with some 21,000 slides put no drop across a plank, and none more than a
third of a unit over a bank. Not tried: other browsers, a real phone, and the sound.

### Bugs

Places are in the picture's units, in valley 2.

1. **While another mouse button is down, the left one neither takes hold of a tag nor lets go of it.**
   - Input: press the right button at (500, 800), which lays a plank there. Press the left button just
     before letting the right one go, and drag to (600, 790).
   - Right answer: the plank follows. README.md says that a press of the left button within 25 units of a
     tag's middle takes hold.
   - What it did: the plank stayed put. In play the mouse was still the paddle, and Idris shut his gate.
   - Input, for letting go: drag that tag to (520, 800), press the middle button, let the left one go, and
     move to (600, 790).
   - Right answer: the plank stays, since "letting go … leaves the plank where it has got to".
   - What it did: the plank followed to (601, 785), with the left button up. It does the same with the
     right button, if that's pressed too far from the plank to lift it.
2. **With only the keys, B at dawn lays a plank at the last day's paddle, which isn't shown.**
   - Input: keep the mouse off the picture. Press P, hold the up arrow for 0.3 seconds, choose Start over
     and Yes, and press B.
   - Right answer: nothing is laid, and the page says that the paddle isn't in the picture. README.md says
     so of "dawn with only the keys", and it's what B does on a fresh page and after a harvest.
   - What it did: with no paddle drawn, it laid a plank at (639, 332), and left two in hand. New valley
     does the same, in the other valley. The old paddle also comes back as the water is let go, so if it
     was left near Idris, he shuts at once.

### For the owner to decide

- **Should Pause work for a second finger?** While one finger holds the paddle, another's tap on Pause,
  Help, Harvest now or Start over does nothing, and the day runs on. Nor does Go on work while a finger
  holds a plank. The Plank button does work, so a player may expect the rest to.
- **Should Back ask before it ends a day?** README.md says that it doesn't. After a change of valley, Back
  in mid-day drops the day, and Forward gives a new dawn.
- **Should the page say why a held plank has stopped?** README.md says that napping drops can stop one for
  good. One that was pulled into the first bend stood there for a full minute, with no word from the page.
- **Should a link to a valley that doesn't exist say so?** `?valley=0` and `?valley=100000` show valley 1,
  with no notice, and leave the address as it was. Typing 0 in the field is refused with a reason.
