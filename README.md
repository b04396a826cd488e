# The Swelling Mountain

This is a puzzle that you play in a browser. Each day you push one lens of magma under a mountain,
which lifts all that's above it. You have to line up a marmot's broken tunnels, roll boulders into
flagged hollows and lead a spring to her gentians, while keeping boulders and water off her meadow.
There are twelve mountains of one to three days each, and 2,997 wild ones that the page makes itself.

## Win the first mountain

The game is written in Stet, whose pages are experimental. With Stet and Node 22.15 or later, run
this and open http://127.0.0.1:8080.

    stet run --watch

A first visit opens "First Stirrings", where the tunnel has sagged apart.

1. Press the up arrow twice, or point at the cell just under the tunnel's lowest piece. An outline
   shows tomorrow, and the line under the picture says "Dome in column 13, 8 deep: tunnels join,
   1 boulder rolls."
2. Press Enter, or click. The mountain swells, and a card says "The marmot is home".

With a finger or a pen, drag to aim and then press Inject. Undo is free, and "How to play" lists the
other keys.

## What is proved, and what is only tested

    stet prove           # checks the proofs
    stet test --scripts  # runs the tests, which need Chromium

The rules of play are proved for every mountain, and not just for the twelve. They cover magma,
boulders, tunnels, water, winning and losing. So are the facts behind the forecast, the search behind
the hints, and the check that a wild mountain can be won. Below, each such rule is marked *Proved*.

Everything else is at most tested, and that includes the page. Only tests show that it hands the
rules the right game, lens and place, draws and says what they answer, and refuses a move once the
game is over. Nothing checks the scenery, or how the marmot is drawn on her way home.

The proofs say that an answer is right, but not that one always comes. None rules out a hang or a
panic, and the rules do panic on a mountain with no den. For that, the tests play out every game on
the twelve and on four wild mountains of each grade, but for depths that play alike. The proofs also
take the lenses' shapes, what a cell of magma is, the height limit and the twelve mountains as given.
It's tested that the twelve are read rightly from their sketches, have one den each, begin at rest
with a clear meadow, and can be won.

## The rules

Those marked **Always** must hold whatever else changes.

### Magma

- **Always:** An injection adds exactly its lens's number of cells. Every column keeps its older
  cells in their order, with the magma between them at the chosen row. *Proved.*
- An injection is refused exactly when it would leave the picture, have no rock above one of its
  columns, make a column taller than 15, begin in granite or share an edge with a tunnel. So a lens
  may reach open air at its end, and cooled magma may come to touch a tunnel. *Proved,* but the
  reason that a refusal gives is only tested.
- A day changes the rock only by its injection, and uses up just that lens. The meadow, the hollows
  and the gentians keep their columns. *Proved.*
- Each day begins with the first lens picked.

### Boulders

- **Always:** Each step that a boulder takes is the steepest one down, and its own arrow breaks a
  tie. *Proved.*
- Boulders roll one at a time after the injection, and can roll over each other or pile up. Of those
  that are free to roll, the lowest goes first, or the leftmost of equals. *Proved.*
- Each stops only where there's no step down, and ends the day where it last stopped. None is left
  above a drop, lost or doubled, and none has its arrow turned. *Proved.*

### Tunnels and water

- **Always:** Tunnels connect exactly where their cells share an edge, and so do veins. *Proved.*
- A spring comes up at the lowest ground over the vein that's joined to its source. Of equally low
  places it takes the one that's fewest columns from the source, however the vein winds, and then the
  left one. *Proved.*
- The water runs both ways and never uphill, and stops only at a rise or at the picture's edge.
  *Proved.*
- A spring passes behind a tunnel, and doesn't flood it.

### Winning and losing

- A game is won exactly when the door and any pup or larder are joined to the den, every boulder is
  in a hollow, every gentian is watered and the meadow is unharmed. A hollow is its flagged column,
  whatever shape that comes to have. *Proved,* but the numbers beside the goals are only tested.
- Water on the meadow loses at once, and so does a boulder that rolls onto it or across it. Otherwise
  a game that isn't won goes on until the lenses run out. *Proved.*
- After a win, the marmot keeps to her tunnels on her way home, and ends in the meadow.
- **Always:** The card that ends a game never covers the picture.
- The card takes the line's place, and covers no other text or button. The page scrolls if need be to
  show it, and as much of the picture as fits. Its button takes the focus, unless a number is being
  typed. Where very large text would leave it no room beside the panel, the page has one column, as
  on a phone. That's tested in five windows, and with text of up to 32 pixels.

### Aiming

- **Always:** While a preview shows, a click on the picture, Enter or Inject makes that move and no
  other. Enter on a button or in the number field is for that control, and makes no move. That's
  tested after 24 random mixes of the mouse, the keys and the wheel.
- With nothing aimed, a click injects under the mouse.
- After an arrow key or Hint, the mouse takes the aim back only when it comes to another cell, of
  rock or of sky. A twitch changes nothing, and nor does slipping off the picture's edge.
- When the player scrolls under a resting mouse, the preview follows to the cell that's now under it.
  When a key or Hint scrolls the page, the aim stays where that put it.

### The picture and the forecast

- The line reports a join if any two cells of tunnel were apart and will be joined, and a shear if
  any two were joined and will be apart. That holds whether or not the marmot can reach them, and one
  day can do both. Veins go by the same rule. The line also says whether boulders roll, the spring
  changes its column, or a gentian gains or loses its water. These facts are *proved,* and their
  words are only tested.
- It says how many boulders roll, and whether the meadow is crushed or else flooded. It says "the
  ground rises" only if there's nothing else to say.
- The preview shows what the day then does to the lens, the tunnels, the skyline, the stream and each
  boulder. The tests read that back for eleven days, on four mountains.
- Each mountain is drawn as it stands, and each boulder with the arrow that it obeys. Four tunnel
  cells in a square are one open chamber, lit or dark. The tests read sample pixels. It's *proved*
  that a flag fits the height that it's given.
- A cell is drawn where a pointer aims at it, which is tested on six kinds of screen. The picture and
  Inject fit on the screen together, in windows from 280 by 240 up.

### Hint

- **Always:** Asking uses no day, and changes nothing in the mountain.
- **Always:** The same position and the same picked lens get the same hint.
- Hint, or the H key, answers for the picked lens. It leaves that very one picked, even beside
  another of its shape.
- If a win begins with that lens today, it marks such a place and aims there. If a win only begins
  with another, it names one, as in "The Blister has no good place today. Pick the Sill, and ask
  again." If there's no win, it says "This mountain can't be finished from here. Undo a day."
- It's *proved* that the answer is true, and that the search behind it finds a real win whenever
  there is one, even when it's limited to fewer days. But a first day's hint trusts the winning move
  that comes with each mountain, which for the twelve is only tested. The tests also compare the
  search with one of every cell, on the twelve.
- **Always:** The page never hides the answer when it gives it.
- So the line is then on the screen, as are any mark and its Inject button, even with the mouse on
  the picture. The page scrolls for that only if it has to, and keeps them clear of a toast where
  there's room. The distance to scroll is *proved* to show whatever fits, and to be zero if that
  shows already. Measuring the page is only tested, in six windows.
- Picking a lens of another shape takes away the mark, and the aim if it's on the mark, or else the
  advice to pick another lens. They stay away until Hint is pressed again. A lens of the same shape
  keeps them.

### Wild mountains

Gentle ones have one day, Steep two and Sheer three. Each grade has mountains 1 to 999, named like
"Steep 417", and none is locked. They play as the twelve do.

- **Always:** Each can be won, needs all of its days, and is won by following its hints. The page
  draws mountains by chance until one passes a check, so the first two are checked on every call. The
  check is *proved,* and covers the winning first move too. That one always passes is only tested, on
  all 2,997. So is following the hints with any lens picked, there and on the twelve.
  Four of each grade are also searched at every cell for a shorter win.
- **Always:** A grade and a number give the same mountain, whatever the browser, the date or the play
  before. The tests pin a fingerprint of them all on native code, and read Sheer 417 back from the
  page. To check the page's Wasm, run `stet test --wasm site/src/rules/wild/maker.tests`.
- Each begins at rest, with one den, one door in its meadow, and no boulder or water on the meadow.
  The door is cut off from the den, and any gentians are dry. Each flag is lower than the ground on
  both sides, and no boulder begins on a flag or next to one. A Gentle one is won by at most a fifth
  of its allowed moves. That's tested on them all.
- Among numbers 1 to 100 of a grade, no two share a skyline and every lens appears. At least 20 have
  each of these: a spring and gentians, granite, a pup or a larder, two or more boulders, the meadow
  on the left, the meadow on the right, and no win that injects only in the bottom row.
- A mountain or its hint comes within two seconds. test/wild.mjs times the eleven slowest, or every
  one if it's given `--all` and a built site in SITE.

### Choosing and sharing a mountain

- A grade's button opens its lowest unfinished number, or 1 if all are finished.
- While a wild mountain is open, there's a field for another number in its grade. That's taken on
  Enter, on Go or on leaving the field, and keys pressed there don't play the game. A number is
  written in digits, and 007 means 7.
- Choosing the mountain that's already open leaves its game alone. The later of two choices wins.
- While a wild mountain is open, the address ends like `?wild=steep-417`, which opens it at its
  start. "Copy link" copies that, and says whether it could. Choosing one of the twelve takes the
  ending off, and no choice adds to the browser's history.
- A number or an address that names no mountain gets "There's no such mountain." The number leaves
  the game as it was. The address opens what a plain visit would, and loses its ending.

### Progress

- The browser remembers which mountains are finished. The page shows each grade's count, and marks
  the open wild mountain if it's finished. In forced colors, each finished one of the twelve has a
  tick.
- A half-played game isn't kept. A reload, Restart or another mountain drops it without asking.
- After a wild win, "Next mountain" opens the grade's next unfinished number, going round from 999
  to 1. If there's none, the card says that the grade is finished. Finding that number is *proved,*
  and remembering the wins is only tested.
- Once all twelve are finished, their winning card offers the lowest unfinished Gentle, if there is
  one.

## Limits

- The game has only been tried in Chromium, and only with a simulated pen.
- It needs WebAssembly. A browser without that is told so at once, before the game has downloaded.
- A browser's crash can lose the last few seconds' wins, and two tabs that win at the same instant
  can lose one.
- A damaged save starts afresh.
- The letter keys need a layout with Latin letters.
- A click that also opens a typed number may need repeating.
- In dark forced colors, the picked lens's name is black on brown, and hard to read.

## The code

The code is in site/src, and a file's tests and styles are beside it.

| Where | What it has |
|-|-|
| rules/ | The rules and the twelve mountains, with no vars or views. likeness.stet and proofs/solver.stet prove that solver.stet misses no win, and hints.stet works out a hint. |
| rules/wild/ | The making of a wild mountain, which fair.stet accepts or rejects. |
| picture/ | The painting of a frame. |
| play.stet, night.stet | The game in progress, and the playback of a day. |
| aiming.stet | Who has the aim, and what makes the move. |
| hint_button.stet, keys.stet | What Hint does, and the shortcuts. |
| choosing.stet, address.stet, progress.stet | Which mountain to open, the address and the save. |
| canvas.stet, scrolling.stet | Where the picture is in the window, and bringing things into view. |
| words.stet | The line's sentences. |
| app, stage, result, panel, peaks, wilds and help | The views. |
| helpers.tests, grid.tests, pixels.tests | The steps, the arithmetic and the colors that the page tests share. |

site/style.css has the shared colors and sizes, and all that changes in one column. The scripts in
test/ try what a page test can't, such as a pen, large text and a real clock.

A wild mountain begins as land and a plan of injections. The maker sinks the tunnels by what the plan
will lift, plays it, and puts flags and gentians where the boulders and the water went. Nearly any
change to that, or to the rules, changes mountains that players have shared.

Of Stet's own parts, the page uses the look, icons, dialog, tooltips, toasts, shortcuts and
extra/undo. The rows of mountains and grades aren't widgets/tabs, because the arrow keys aim the
magma, and choosing a mountain throws away the game in progress. "There's no such mountain." isn't a
toast, so that it stays until the player goes on.
