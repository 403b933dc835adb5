# Seven Gates, Seven Neighbors

This is a game in crayon about sharing water. Seven hundred drops come jostling down a canal, past seven
farmers who each open and shut a gate by a habit of their own. You watch the farmers, work out their habits,
and shoo 70 drops into every field before sunset, which is four minutes away. Don't forget Ines at the far
end.

It's a web page written in Stet, whose pages are experimental.

## Your first day

You need Stet, and Node 22.15 or later. Run this in the project's folder, and it prints the page's address:

    stet run --watch

1. Open that address with `?valley=2` on the end. It's dawn, and the drops are waiting in the pond.
2. Right-click the canal midway between Rosa's gate and Otto's. That lays a plank, whose tag says that 700
   drops are behind it.
3. Press **Let the water go**, keep the mouse off the picture, and press **Pause** when the time says 3:52.
   There are 673 drops in the canal and 20 in fields, and the sun has taken 7.
4. Rosa has shut her gate, and is looking down at a puddle. In the notebook beside the picture, choose "Shuts
   while their feet are wet" for her, and press **Check**. The guess is marked right.
5. Right-click the plank to lift it, and press **Go on**. Move the mouse over the picture, where it becomes
   your paddle, and share the water out.
6. Wait for sunset, or press **Harvest now** and **Yes**. You get a picture of the harvest, which you can
   save.

| To | Do this |
|-|-|
| Move the paddle | Use the mouse, a finger or the arrow keys. |
| Slap the water | Click, tap or press S. |
| Lay or lift a plank | Right-click, press B at the paddle, or press Plank and then the picture. |
| Slide a plank | Drag its tag. |
| Pause or go on | Press P. |

Hold the paddle in a gate to send the drops past it, or midstream to dam them. Drops nap in the shady bends,
where the sun can't take them, though a crowded bend slowly spills. Follow each farmer's eyes to learn their
habit. One in each valley opens only while a neighbor's beans are two leaves ahead, so that neighbor has to
be overwatered.

## What is proved

`stet prove` checks these rules for every valley and every way of playing. The next section says where the
proofs stop. Distances are in units, and the picture is 1,280 units wide.

**The water**

- The drops in the canal, in the fields and lost to the sun always add up to 700, and no drop is in the canal
  twice. Neither a field nor the sun gives one back.
- No drop gets through a shut gate. Each drop that a field gains was in the canal, within 15 units of that
  field's gate, and is never in the canal again.
- A field gains at most one drop in a tick, which is a thirtieth of a second. The picture is told of each
  such drop, and of just those gates that moved.
- Each of a field's drops has a stroke of its own. The first 70 color the field once, and any more go over it.
- Each drop in the canal is drawn exactly once, at dawn, in play and in the harvest picture. The only other
  drops drawn are those flying to a field or the sun.

**The farmers**

- No farmer's habit changes during a day. At every tick, each gate is open exactly when its farmer's habit
  says so, and what the farmers go by is really so:
  - Beans have a leaf for every 10 drops in their field.
  - Feet are wet for five seconds after each twentieth drop in their own field, and at no other time.
  - The sun is hidden between 6.5 and 13.5 seconds into every 20.
  - The paddle is near when it's less than 150 units from the gate.
  - Water is near when a drop is less than 200 units along the canal from the gate.
- A habit depends only on the one thing that its farmer looks at, and, for those who compare beans, on their
  own. Each look is aimed at the right farm's beans, gate or feet, or at the paddle or the sun.
- Ines is always the patient one. She looks at a real drop, and her gate is open exactly when that is near.
- Beans are watched only from next door, and Rosa never watches a gate upstream. No two farmers wait for
  each other, and nor does a longer ring of them.

**The planks**

- No drop crosses a standing plank in either direction, whatever the paddle does. That's checked at every
  step of every drop, and a step that would cross isn't taken.
- At most three planks stand, between Rosa's gate and Ines's, and at least 60 units along the canal from any
  gate or other plank. A day begins with none, and only laying, lifting and sliding change them.
- A try at laying or lifting lays one plank, lifts one or is refused. A slide moves at most one plank, which
  passes no drop, gate or other plank.
- Laying, lifting and sliding move no drop, gate or clock, and never slap. Taking hold of a tag never slaps
  either, and neither that nor dragging it lays or lifts a plank.
- A point is on a tag exactly when it's within 25 units of a plank's middle. A tag's number is the drops
  above its plank that have no other plank between.

**The end of the day**

- The seconds to sunset are what's left of four minutes, rounded up.
- The day is judged a feast exactly when every field has at least 70. It's judged won with the paddle alone
  exactly when it's a feast, and no plank stood while the day ran.
- Start over, Go, New valley and Harvest now act only after a yes, except at dawn, at the harvest, or to
  harvest a feast.
- The valley that's picked for New valley is on the list of winnable ones, and isn't the one on show.

**The page**

- A press on the picture that's judged too soon after a question or Help doesn't, as it goes down, slap,
  start or resume the day, or lay, lift or take hold of a plank.
- A checked guess is marked right exactly when it's the game's answer for that habit, and an unchecked one
  has no mark.
- Erase guesses acts only after a yes. Erasing a valley leaves it no guesses, and every other valley's as
  they were.
- A sound is played only after a check that the browser would play it at once, so sounds don't pile up.

## What is only tested

The proofs don't say that the game never panics. They count ticks and not real time. Along the canal they go
by stations, which are points five units apart, and take each drop's station on trust. They don't cover what
the page shows, or what the controls pass on to the rules. Tests cover those things, all of
[the fine print](#the-fine-print), and the following.

- Drops stay between the banks, even when a plank pushes them. They walk up to an open gate and go in, run
  from the paddle, nap in the bends, and leave the canal at most once. They bunch up at a plank, go on
  jostling or napping, and walk on when it's lifted. No gate takes one from across a plank.
- The sun takes only drops that are in its light, and one that's flying to it has left the canal.
- Three whole days match a record of where every drop was at each second. A day goes the same at 4 frames a
  second as at 60, and a longer gap between frames counts as a quarter of a second.
- Each of the 99,999 valleys has the three habits in SPEC.md, and none locks a farmer out of a fair share.
  That's for an imagined herder who has water at every gate and perfect aim, and waits for the real clouds
  and dry feet.
- A scripted player with one paddle wins each of the 41 valleys on the list, and can win valley 1 with a
  plank. None of them is won by leaving it alone, though Ines may get her share unaided.
- A finger slaps only if it's lifted quickly, and a middle click does nothing. An arrow key is let go when the
  window loses the focus.
- The notebook's answers describe the habits, and choosing a guess doesn't check it.
- The picture shows what the rules say, which tests read back from its pixels in a few valleys:
  - They read the pupils, sight lines and rings in the very frame in which each of the eight habits opens
    or shuts a gate.
  - In both pictures, they read each of 191 drops, every field's strokes as far as its 322nd, the lettered
    figures, the sun's flecks and a stalk of 28 leaves. In the valley, they read each count of leaves up to
    21.
  - They read the planks, tags and gates, the puddle, the cloud, the sun's caption, a farmer's cry, and the
    gap that a drop leaves as it jumps at dawn.
  - At the harvest, they read the three verdicts, the praise for the paddle, and the flags, hands and faces.
- No two leaves of a stalk touch, and no leaf is over the canal. A tag is clear of the gates, the faces and
  the other tags, though it hides the few drops under it. The cloud passes under the sun's caption.
- On five sizes of screen, no banner covers the sun, its caption or a farmer's eyes. On twelve small ones,
  the whole valley, the buttons, the totals, the time and the advice are in view during play.
- A field, a gate, a slap and a plank each play their own notes, and a field's 70th drop plays a chord.

The game has been tried only in Chromium, with emulated fingers and no real graphics card, and nobody has
listened to it. The other lettered words were only checked by eye. Three things were only tried by hand: the
check before a sound, a right click while the left button is held, and a tap that lands just beside a button.

## The fine print

### The day and the valleys

- The day ends at sunset, when the canal is empty, or when you say. A feast that's won with the paddle alone
  is lettered "With the paddle alone!".
- Start over, Go, New valley and Harvest now ask only when they need a yes, and pause the day to do so. Yes
  does what was asked, and No or Escape leaves the day paused and unchanged. **Back and a reload never ask,**
  so they can lose a day.
- A valley's number is its seed, which always gives the same habits and bends, and other seeds give others.
  It's in the address, so you can send one to a friend.
- The list of winnable valleys has at least 30, including valley 1. Any other number can be typed or linked
  to, and has "No win is known for this valley." beside it.

### The accounts and the notebook

- The time to sunset is beside the totals, and the sun says how many drops it took.
- A stalk with more than 14 leaves shows 14, and wears a tag with its count. A flooded field's coats take
  turns in three blues. Past 70, a bar in the notebook stands for all of that field's drops, and its blue
  part is the excess.
- Your browser keeps your guesses for each valley, through a reload and in other tabs. After a harvest you
  can ask for the answers, which show until the page is reloaded or you erase them.
- Opening a guess or pressing the Valley field pauses the day every time, and so does any key in either. A
  guess keeps the keyboard once it's chosen.
- Erase guesses pauses the day to ask. It clears the guesses and marks of the valley on show for good, hides
  its answers, and leaves the day unchanged.

### Laying and lifting a plank

- You can lay, lift and slide planks at dawn, in play and in a pause, and none of that starts or resumes the
  day. The Plank button shows how many are in hand. It's good for one press, even if that's refused, and
  pressing it again cancels it.
- A plank goes straight from bank to bank, a bend's pool included, at the allowed spot nearest to the press.
  If that's over 120 units away, or all three are standing, nothing is laid and the page says why. A press
  within 40 units of a plank lifts the nearest one instead. Both distances are to the plank's nearest part.
- A plank that's laid in a crowd leaves each drop on the side where it was. The drops that it holds are still
  in the canal, so the sun takes them unless they're in the shade.
- No habit heeds a plank. It isn't the paddle, and Ines sees near water over it.
- At dawn and in a pause the paddle doesn't move, so B goes by the mouse if that's over the picture. But in a
  pause, B goes by the paddle if the arrow keys moved it last. While a plank is held and nothing else has the
  paddle, B goes by whatever holds it. With nothing to go by, the page says so.

### Sliding a plank

- The left button or a finger takes hold of a tag, and the mouse pointer is a hand over one. There's no key
  for sliding. A right click, B and the Plank button work on a tag as they do anywhere else.
- A held plank goes as far as it can toward the allowed spot in its own stretch that's nearest to the
  pointer, measured as for laying. A press that doesn't move leaves it where it is.
- It stops at the first drop in its way, so sliding changes no tag. In play, drops back away from it, and it
  follows for as long as it's held, so it can slowly push a herd along. Drops that nap deep in a bend can
  stop it for good. To get a plank past drops, lift it and lay it again.
- The mouse or finger that holds a plank isn't the paddle, though another finger can be, or can hold another
  plank. If two hold the same plank, it follows the one that moved last.
- A hold ends when you let go or leave the picture, the plank is lifted, the page asks a question, or the day
  ends. That never slaps, and a standing plank stays where it has got to. A mouse is then the paddle again at
  once, and a finger does nothing more until it's lifted.

### Fingers, dialogs and the browser

- If several fingers are down, the latest has the paddle. The tests use up to three.
- A tap on a button acts once, whatever other fingers are down, unless the button is disabled or the finger
  slides off it. The buttons inside a question, Help or a notice wait until the other fingers are lifted.
- Help and each question open at their top. Got it, Enter, Escape or a press outside closes Help.
- For half a second after a question or Help closes, a press of the left button or a finger on the picture
  does nothing, even if it's then held. Keys, buttons and right clicks work at once.
- If the browser's graphics restart, the valley, the title and the harvest picture come back by themselves,
  with the day intact. Until they do, Save the picture says that it couldn't, and saves nothing.

## Known limits

- While another mouse button is down, the left one neither takes hold of a tag nor lets go of it.
- With only the keys, the last day's paddle outlasts Start over and New valley, so B at dawn lays a plank
  there.
- Just after Yes, B misses a mouse that hasn't moved.
- An arrow key that's let go in a guess's open list stays down until it's pressed again.

## The code

    stet test           # runs the tests, many of which need Chromium
    stet test --scripts # also runs test/, which restarts Chromium's graphics under the built page
    stet prove          # proves the claims
    stet release        # writes the site to site/dist

The code is in site/src.

- rules/ has the game with no page in it. Start with `Day.advance` in day.stet, which moves a day on by a
  tick.
- picture/ draws the game.
- game.stet has the day on show and its clock. hand.stet says who has the paddle or a plank, and where B aims.
  dialogs.stet says what a question or Help does to the game.
- The other files there are mostly views. Outside a dialog, write `Button` for a button, and put a field in
  `Pausing`.
- helpers/ has all that the tests share, and no tests. No other file of tests lends anything.

### Making the list of valleys again

The list is in rules/winnable.stet, and the orders that win each valley are in helpers/orders.tests. Any
change to the drops' motion may spoil them, and the tests then fail.

1. In rules/search.tests, set `last_searched` to 50 and `search_tries` to 200.
2. Run `stet test -v --optimized site/src/rules/search.tests --only "searching again"`. A try takes about a
   second, so allow an hour or two.
3. It fails with a line for each valley to list, with its orders, or to take off. Make those changes. If
   fewer than 30 are left, or valley 1 isn't among them, raise either number and run it again. Valleys 9,
   11, 12, 14 and 20 each needed more than 200 tries, and fewer than 2,000.
4. Set the two numbers back, and run `stet test`.

### Parts

The page uses Stet's look, icons, dialog, shortcuts and toasts. It leaves these parts:

- extra/data_table, since the notebook is a list of seven small forms that must stay in canal order.
- widgets/menus, since a guess is plain text, which the browser's own select handles.
- extra/gestures and extra/sortable, for sliding a plank. The first merges all fingers into one motion,
  and the second reorders a page's elements, while a plank is only drawn on the canvas.
- extra/zoomable, since dragging the picture moves the paddle. So the picture is small on an upright
  phone, and the page suggests turning it.
