# Seven Gates, Seven Neighbors

A game in crayon. Seven hundred drops of water come jostling down a canal, past seven farmers who
each open and shut a gate by a habit of their own. Shoo 70 drops into every field before sunset, which
is four minutes away, and don't forget Ines at the far end.

It's a web page written in Stet, whose pages are experimental. It has been tried only in Chromium.

    stet run --watch    # serves the page and prints its address, with Node 22.15 or later
    stet test           # the page tests need Chromium
    stet test --scripts # also restarts Chromium's graphics under the built page
    stet prove
    stet release        # writes the site to site/dist

## How to play

- Move the paddle with the mouse, a finger or the arrow keys. Click, tap or press S to slap the water.
  P pauses. If several fingers are down, the latest has the paddle.
- A tap on a button acts once, whatever other fingers are down, unless the button is disabled or the finger
  slides off it. Those inside a question, Help or a notice wait until the other fingers are lifted.
- Hold the paddle in a gate to send the drops past it, or midstream to dam them. Drops nap in the
  shady bends, where the sun can't take them, though a crowded bend slowly spills.
- You have three planks, each of which stops every drop from both sides. A right click lays one across the
  water, and so does B, at the paddle. Or press Plank, which shows how many are in hand, and then the
  picture. Pressing Plank again cancels that. Drag a plank's tag to slide it. See [Planks](#planks).
- Follow each farmer's eyes, and guess their habit in the notebook. Check says whether you're right.
  Your browser keeps your guesses for each valley. After a harvest you can ask for the answers, which
  show until the page is reloaded or you erase them.
- Opening a guess or pressing the Valley field pauses the day, every time, and so does any key in either.
  A guess keeps the keyboard once it's chosen.
- Erase guesses pauses the day and asks first. It then clears the guesses and marks of the valley on
  show, for good, and hides its answers. Other valleys' guesses and the day are unchanged.
- Beans grow a leaf for every 10 drops. One farmer in each valley opens only while a neighbor is two
  leaves ahead, so that neighbor has to be overwatered. A stalk with more than 14 leaves shows 14, and
  wears a tag with its count.
- Past 70, a bar in the notebook stands for all of that field's drops, and its blue part is the excess.
- The time to sunset is beside the totals, rounded up to a second. The sun says how many drops it took.
- The day ends at sunset, when the canal is empty, or when you say, with a picture that you can save. A
  feast for which no plank stood while the day ran is also lettered "With the paddle alone!".
- Help always opens at "How to play". Got it, Enter, Escape or a press outside closes it.
- For half a second after a question or Help closes, a press of the left button or a finger on the picture
  does nothing, even if it's then held. Keys, buttons and right clicks work at once.
- If the browser's graphics restart, the valley, the title and the harvest picture come back by themselves,
  with the day intact. Until they do, Save the picture says that it couldn't, and saves nothing.
- While a day is playing or paused, Start over, Go, New valley and Harvest now each pause it and ask
  first. No, or Escape, leaves it paused and unchanged. Harvest now doesn't ask once all seven have 70,
  and none of them asks at dawn or at the harvest. **Back and a reload never ask,** so they can lose a
  day.
- A valley's number is its seed, which reshuffles the habits and bends. It's in the address, as in
  `?valley=7`, so you can send one to a friend.
- Not every valley need be winnable, but the game deals only those that are. New valley picks from a list
  of at least 30, which has valley 1, and never picks the one on show. Each has been won with one paddle,
  and none is won by leaving it alone, though Ines may get her share unaided. Any other number can be
  typed or linked to, and has "No win is known for this valley." beside it.

### Planks

- A plank goes from bank to bank, a bend's pool included. It stands between Rosa's gate and Ines's, at
  least 60 units along the canal from any gate or other plank. The picture is 1,280 units wide.
- It takes the allowed place nearest to the press. If that's over 120 units away, or all three are standing,
  nothing is laid and the page says why. The same press within 40 units of a plank lifts the nearest one
  instead. These distances are to the nearest part of the plank, and not to its middle.
- Planks can be laid and lifted at dawn, in play and in a pause. That never slaps, starts or resumes the
  day, and never moves a drop. Start over and another valley begin with all three in hand.
- At dawn and in a pause, the paddle doesn't move, so B goes by the mouse if that's over the picture. But in
  a pause, B goes by the paddle if the arrow keys moved it last. With no mouse there and no paddle, as at
  dawn with only the keys, the page says so.
- The Plank button is good for one press, even if that's refused.
- Laid in a crowd, a plank leaves each drop on the side where it was. Drops that it holds are still in the
  canal, so the sun takes them unless they're in a bend's shade.
- Its tag is the number of drops between it and the next plank upstream, or the spring.
- No habit heeds a plank. It isn't the paddle, and Ines sees near water over it.

### Sliding a plank

- A press of the left button or a finger within 25 units of a tag's middle takes hold of that plank, at
  dawn, in play or in a pause. The mouse pointer is a hand there. There's no key for sliding.
- Taking hold, sliding and letting go never slap, start or resume the day, or change how many planks are in
  hand. A day in which no tag is pressed goes as it did before planks could slide.
- A held plank stays straight across, and in its own stretch: between the gates or planks on either side,
  and at least 60 units from them. It goes as far as it can toward the place there that's nearest to the
  pointer, measured as for laying. A press that doesn't move leaves it where it is.
- **It stops at the first drop in its way,** since no drop may cross a plank. So sliding changes no tag. In
  play, drops back away from it as from one that's laid on them, and it follows for as long as it's held,
  so it can slowly push a herd along. Drops that nap deep in a bend can stop it for good. To get a plank
  past drops, lift it and lay it again.
- The mouse or finger that holds a plank isn't the paddle, though another finger can be, or can hold another
  plank. If two hold the same plank, it follows the one that moved last.
- Letting go, or leaving the picture, leaves the plank where it has got to. The hold also ends if the plank
  is lifted, the page asks a question, or the day ends. A mouse is then the paddle again at once, and a
  finger does nothing more until it's lifted.
- A right click, B and the Plank button work on a tag as anywhere else. While a plank is held and nothing
  else has the paddle, B goes by the mouse or finger that holds it.

## The rules that it keeps

**Proved**

The proofs cover the rules of the game. They don't say that it never panics, and these are only tested:

- What the picture and the figures beside it show, and what the controls pass on to the rules.
- Where things are, and how far apart. The picture is 1,280 units wide. Along the canal, the proofs go by
  stations, which are points five units apart, and take each drop's station on trust.
- The clock. The proofs count ticks, 30 to a second, and don't say that the day ends at sunset.

The water:

- The drops in the canal, in the fields and lost to the sun always add up to 700, and no drop is in
  the canal twice. Neither a field nor the sun gives one back. Which drops the sun takes is only tested.
- No drop gets through a shut gate. Each drop that a field gains was in the canal, within 15 units of
  that field's gate, and is never in the canal again. That an open gate does let drops in is only tested.
- A field gains at most one drop in a tick. The picture is told of each such drop, and of just those
  gates that moved.
- Each of a field's drops has a stroke of its own. The first 70 color the field once, and any more go
  over it.
- Each drop in the canal is drawn exactly once, at dawn, in play and in the harvest picture. The only
  other drops drawn are those flying to a field or the sun. That each one shows, and that a drop flying
  to the sun has left the canal, is only tested.

The farmers:

- No farmer's habit changes during a day.
- At every tick, each gate is open exactly when its farmer's habit says so, and what the farmers go by
  is really so:
  - Beans have a leaf for every 10 drops in their field.
  - Feet are wet for five seconds after each twentieth drop in their own field, and at no other time.
  - The sun is hidden between 6.5 and 13.5 seconds into every 20.
  - The paddle is near when it's less than 150 units from the gate.
  - Water is near when a drop is less than 200 units along the canal from the gate. So Ines shuts hers
    again once it has gone.
- A habit depends only on the one thing that its farmer looks at, and, for those who compare beans, on
  their own. Each look is aimed at the right farm's beans, gate or feet, or at the paddle or the sun.
  Ines looks at a real drop, and her gate is open exactly when that drop is near.
- In every valley, Ines is the patient one, beans are watched only from next door, and Rosa never watches
  a gate upstream. No two farmers wait for each other, and nor does a longer ring of them.

The planks:

- No drop crosses a standing plank, in either direction, whatever the paddle does. That's checked at every
  step of every drop, and a step that would cross isn't taken. That no gate takes a drop from across a
  plank is only tested.
- At most three planks stand, between Rosa's gate and Ines's, and at least 60 units from any gate or other
  plank. A day begins with none, and only laying, lifting and sliding change them.
- A try at laying or lifting lays one plank, lifts one or is refused. Which of those it does, and where,
  is only tested.
- A slide moves at most one plank, which passes no drop, gate or other plank. That it goes as far as it
  can toward the pointer is only tested.
- Laying, lifting and sliding move no drop, gate or clock, and never slap. Taking hold of a tag never
  slaps either, and neither that nor dragging it lays or lifts a plank. That none of these starts or
  resumes the day is only partly proved, and is tested.
- A point is on a tag exactly when it's within 25 units of a plank's middle. That a press there takes
  hold, and when and how a hold ends, is only tested.
- A tag's number is the drops above its plank that have no other plank between.

The end of the day:

- The seconds to sunset are what's left of four minutes, rounded up.
- The day is judged a feast exactly when every field has at least 70. It's judged won with the paddle
  alone exactly when it's a feast, and no plank stood while the day ran.
- Start over, Go, New valley and Harvest now act only after a yes, except at dawn, at the harvest, or to
  harvest a feast. That a yes does act, that the question pauses the day, and that a no leaves it
  unchanged, is only tested.
- The valley that's picked for New valley is on the list, and isn't the one on show. That the listed ones
  can be won is only tested.

The controls:

- A press on the picture that's judged too soon after a question or Help doesn't, as it goes down, slap,
  start or resume the day, or lay, lift or take hold of a plank. Which presses are too soon, and that
  holding or lifting one does nothing either, is only tested.

The notebook and the sound:

- A checked guess is marked right exactly when it's the game's answer for that habit, and an unchecked one
  has no mark. That the answers describe the habits, and that choosing a guess doesn't check it, is only
  tested.
- Erase guesses acts only after a yes. Erasing a valley leaves it no guesses, and every other valley's as
  they were. That the browser keeps the change is only tested.
- A sound is played only after a check that the browser would play it at once, so sounds don't pile up.
  The check itself was only tried by hand.

**Only tested**

- How drops move: they stay between the banks, walk up to an open gate and go in, run from the paddle
  and nap in the bends, and each leaves the canal at most once.
- A day in which no plank stands goes exactly as it did before there were planks. Three whole days are
  compared with a record of where every drop was at each second.
- Drops bunch up at a plank, go on jostling or napping, and walk on when it's lifted. Valley 1 can be won
  with one.
- A herd that's pushed by a held plank stays on its own side, and between the banks.
- A hold ends when its pointer leaves the picture, its plank is lifted or another valley begins. A mouse or
  finger that holds a plank isn't the paddle, and the mouse pointer is a hand over a tag.
- Wherever a plank stands, its tag is clear of the gates, the faces and the other tags. It does hide the
  few drops under it.
- A seed always gives the same valley, and other seeds give other habits and bends.
- Each of the 99,999 valleys has the brief's three habits, and none locks a farmer out of a fair share.
  That's for an imagined herder who has water at every gate and perfect aim, and waits for the real
  clouds and dry feet.
- A scripted player with one paddle wins each of the 41 valleys on the list, and none of them is won by
  leaving it alone.
- What the canvas shows, which tests read back from its pixels in a few valleys:
  - Pupils, sight lines and rings, in the frame in which each of the eight habits opens a gate, and in
    which it shuts one.
  - Every field's strokes, in the valley and in the harvest picture, as far as a field's 322nd. A
    flood's coats take turns in three blues, so that each shows on the one under it.
  - The lettered figures and the sun's flecks, in both pictures.
  - A drop at the place of each of 191, in both pictures, and the gap that one leaves as it jumps at dawn.
  - Each count of leaves up to 21, and 28, which is also read in the harvest picture.
  - The words of each of the harvest's three verdicts, of "With the paddle alone!", and of a farmer's cry.
  - The sun's caption, which the cloud passes under.
  - Planks and their tags, gates, the puddle and the cloud.
- After a restart of the graphics at any time of day, every canvas is as it would have been with none, and
  no blank picture is saved. The scripts in test/ crash Chromium's graphics process for that. They haven't
  been tried on a real graphics card.
- No two leaves of a stalk touch, and no leaf is over the canal, up to the 70 that a field could grow.
- The controls, with up to three fingers, and the figures, the time and the bars beside the picture.
- A tap on a button does just what one click does, with up to three fingers down. Each guess, and the Valley
  field, pauses the day each time. Help and each question open at their top, on six sizes of screen.
- Guesses come back after a reload, and in another tab.
- Which notes a field, a gate and a plank play.
- On five sizes of screen, no banner covers the sun, its caption or a farmer's eyes.
- On twelve sizes of small screen, the whole valley, the buttons, the totals, the time and the advice are
  in view during play.

The other lettered words were only checked by eye. Nobody has listened to the sounds. A right click while
the left button is held lays or lifts a plank. That was tried once in Chromium, and has no test. So was a tap
that lands just beside a button. Fingers have only been emulated.

## The code

In site/src, rules/ has the game with no page in it, and day.stet there is the place to start. picture/
draws it. The files beside them are the state (game.stet, hand.stet and dialogs.stet) and the
views. Outside a dialog, write `Button` for a button, and put a field in `Pausing`.

### Making the list of valleys again

The list is in site/src/rules/winnable.stet, and the orders that win each valley are in
site/src/helpers/orders.tests. Any change to the drops' motion may spoil them, and the tests then fail.

1. In search.tests, set `last_searched` to 50 and `search_tries` to 200.
2. Run `stet test -v --optimized site/src/rules/search.tests --only "searching again"`. A try takes about a
   second, so allow an hour or two.
3. It fails with a line for each valley to list, with its orders, or to take off. Make those changes. If
   fewer than 30 are left, or valley 1 isn't among them, raise either number and run it again. Valleys 9,
   11, 12, 14 and 20 each needed more than 200 tries, and fewer than 2,000.
4. Set the two numbers back, and run `stet test`.

### Parts

The page uses Stet's look, icons, dialog, shortcuts and toasts. It leaves these parts:

- extra/data_table, since the notebook is a list of seven small forms that must stay in canal order.
- widgets/menus, since a guess is plain text, which the browser's own select handles.
- extra/gestures and extra/sortable, for sliding a plank. The first merges all fingers into one motion,
  and the second reorders a page's elements, while a plank is only drawn on the canvas.
- extra/zoomable, since dragging the picture moves the paddle. So the picture is small on an upright
  phone, and the page suggests turning it.
