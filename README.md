# Seven Gates, Seven Neighbors

A game in crayon. Seven hundred drops of water come jostling down a canal, past seven farmers who
each open and shut a gate by a habit of their own. Shoo 70 drops into every field before sunset, which
is four minutes away, and don't forget Ines at the far end.

It's a web page written in Stet, whose pages are experimental. It has been tried only in Chromium.

    stet run --watch    # serves the page and prints its address, with Node 22.15 or later
    stet test           # the page tests need Chromium
    stet prove
    stet release        # writes the site to site/dist

## How to play

- Move the paddle with the mouse, a finger or the arrow keys. Click, tap or press S to slap the water.
  P pauses.
- Hold the paddle in a gate to send the drops past it, or midstream to dam them. Drops nap in the
  shady bends, where the sun can't take them, though a crowded bend slowly spills.
- Follow each farmer's eyes, and guess their habit in the notebook. It keeps your guesses until the
  page is reloaded, and will tell you the answers after a harvest.
- Beans grow a leaf for every 10 drops. One farmer in each valley opens only while a neighbor is two
  leaves ahead, so that neighbor has to be overwatered.
- The day ends at sunset, when the canal is empty, or when you say, with a picture that you can save.
- A valley's number is its seed, which reshuffles the habits and bends. It's in the address, as in
  `?valley=7`, so you can send one to a friend.

## The rules that it keeps

**Proved**

- The drops in the canal, in the fields and lost to the sun always add up to 700.
- At every tick, each gate is open exactly when its farmer's habit says so, given what there is to
  see, and the beans that they see are the real accounts. The rest of what they see is only tested:
  wet feet, the cloud, and whether the paddle or the water is near.
- A habit depends only on the one thing that its farmer is set to look at, and, for those who compare
  beans, on their own. That the drawn eyes point at it is only tested.
- No drop gets through a shut gate, and neither a field nor the sun gives one back.
- Each of a field's drops has a stroke of its own: a cell of the field, and a coat. The first 70 are
  the first coat, and any more go over it. Drawing them is only tested.
- The patient habit is always dealt to the far end.
- The day is judged a feast exactly when every field has at least 70.

**Only tested**

- How drops move: they stay between the banks, go in at an open gate, run from the paddle and nap in
  the bends, and each leaves the canal at most once.
- A seed always gives the same valley, and other seeds give other habits and bends.
- No deal that was tried locks a farmer out, for a herder with perfect aim. A scripted player with
  one paddle wins valleys 1 to 8, none of which is won by leaving it alone. Nothing shows that every
  valley can be won: a short search found that player no win in valley 9.
- The controls, and what the page shows. Tests read the figures, and read strokes, leaves, gates,
  pupils and the cloud back from the canvas's pixels.

The lettering on the canvas and the sun's flecks were only checked by eye. Nobody has listened to the
sounds.

## The code

In site/src, rules/ has the game with no page in it, and day.stet there is the place to start. picture/
draws it. The files beside them are the state (game.stet and hand.stet) and the views.

The page uses Stet's look, icons, dialog, shortcuts and toasts. It leaves these parts:

- extra/data_table, since the notebook is a list of seven small forms that must stay in canal order.
- widgets/menus, since a guess is plain text, which the browser's own select handles.
- extra/zoomable, since dragging the picture moves the paddle. So the picture is small on an upright
  phone, and the page suggests turning it.
