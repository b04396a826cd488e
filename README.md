# The Swelling Mountain

A puzzle on a 2D canvas. Push lenses of magma under a mountain, one a day, so that a marmot's broken
tunnels line up, boulders roll into flagged hollows and a spring finds her gentians. Keep the
boulders and the water off her meadow. There are twelve mountains, of one to three days each, and
then 2,997 wild ones.

Point at the rock to see an outline of tomorrow, and click to inject. With a finger or a pen, drag to
aim and press Inject. On a keyboard, aim with the arrows and press Enter. Undo is free, and Hint
shows where the lens that you've picked should go today, or says why it can't. The browser remembers
which mountains you've finished, but not a game that's half played. In forced colors, each finished
one of the twelve has a tick.

    stet run --watch    # serves the page, and needs Node 22.15 or later
    stet test --scripts # the page tests and the scripts need Chromium
    stet prove

It's written in Stet, whose pages are experimental. It has only been tried in Chromium. It needs
WebAssembly, and a browser without that is told so at once, before the game has downloaded.

## Limits

- A browser's crash can lose the last few seconds' wins, and two tabs that win at the same instant
  can lose one.
- A damaged save starts afresh.
- The letter keys need a layout with Latin letters.
- A click that also opens a typed number may need repeating.
- In dark forced colors, the picked lens's name is black on brown, and hard to read.

## Rules that the owner has settled

- A hollow is its flagged column, whatever shape it comes to have.
- A lens may reach open air at its end. It only needs rock above it.
- Cooled magma may touch a tunnel. Only fresh magma is kept away.
- A spring passes behind a tunnel, and doesn't flood it.
- A half-played game isn't kept. A reload, Restart or another mountain drops it without asking.
- A spring's tie goes by columns from the source, and then to the left.
- The forecast reports every join and shear, whether or not the marmot can reach it.
- Four tunnel cells in a square are drawn as one open chamber, lit or dark.
- Hint never swaps lenses. If the picked one can't go today, it names one that can.

## Aiming

**This must always hold.** While a preview shows, a click on the picture, Enter or Inject makes that
move and no other. Enter on a button or in the number field is for that control, and makes no move.

After Hint or an arrow key, the mouse takes the aim back only when it comes to another cell, of rock
or of sky. A twitch changes nothing, and nor does slipping off the picture's edge. When the player
scrolls under a resting mouse, the preview follows to the cell that's now under it. When a key or
Hint scrolls the page, the aim stays where that put it. With nothing aimed, a click injects under
the mouse.

## Hints

**These must always hold.**
- Asking for a hint uses no day, and changes nothing in the mountain.
- The same position and the same picked lens always get the same hint.
- The page never hides Hint's answer when it gives it.

Hint, or the H key, answers for the picked lens and leaves that very one picked, even beside another
of its shape. Each day begins with the first lens picked. There are three answers.
- If a win begins with that lens today, it marks such a place and aims there.
- If a win only begins with another, it says so, as in "The Blister has no good place today. Pick the
  Sill, and ask again."
- If there's no win, it says "This mountain can't be finished from here. Undo a day."

The line is then on the screen, and so are any mark and its Inject button, even with the mouse on
the picture. The page scrolls for that only if it has to, and keeps them clear of a toast where
there's room.

Picking a lens of another shape takes away the mark, and the aim if it's on the mark, or else the
advice to pick another lens. They stay away until Hint is pressed again. Picking a lens of the same
shape keeps them.

## The card

**This must always hold.** The card that ends a game never covers the picture.

Won or lost, it takes the line's place under the picture, and covers no other text or button. When it
comes, the page scrolls if need be to show it, and as much of the picture as fits. Its button takes
the focus, unless a number is being typed. Where very large text would leave it no room beside the
panel, the page has one column, as on a phone.

## Wild mountains

The page makes these itself. Gentle ones have one day, Steep two and Sheer three. Each grade has
mountains 1 to 999, named like "Steep 417", and none is locked. They play as the twelve do.

**These must always hold.**
- Every wild mountain can be won, needs all of its days, and is won by following its hints.
- A grade and a number always give the same mountain, whatever the browser, the date or the play
  before.
- The twelve mountains and the rules of play are the same with or without them.

**A fair puzzle.** Each begins at rest, with one den, one door in its meadow, and no boulder or water
on the meadow. The door is cut off from the den, and any gentians are dry. Each flag is lower than
the ground on both sides, and no boulder begins on a flag or next to one. A Gentle one is won by at
most a fifth of its allowed moves.

**Variety.** Among numbers 1 to 100 of a grade, no two share a skyline and every lens appears. At
least 20 have each of these: a spring and gentians, granite, a pup or a larder, two or more boulders,
the meadow on the left, the meadow on the right, and no win that injects only in the bottom row.

**Choosing.** A grade's button opens its lowest unfinished number, or 1 if all are finished. While a
wild mountain is open, there's a field for another number in its grade. That's taken on Enter, on Go
or on leaving the field, and keys pressed there don't play the game. As with the twelve, choosing the
mountain that's already open leaves its game alone. A mountain or a hint comes within two seconds,
and the later of two choices wins.

**Sharing.** While one is open, the address ends like `?wild=steep-417`, which opens it at its start.
"Copy link" copies that, and says whether it could. Choosing one of the twelve takes the ending off,
and no choice adds to the browser's history. A number or an address that names no mountain gets
"There's no such mountain." The number leaves the game as it was. The address opens what a plain
visit would, and loses its ending. A number is written in digits, and 007 means 7.

**Progress.** The browser remembers finished wild mountains, marks the open one if it's finished, and
shows each grade's count. After a wild win, "Next mountain" opens the grade's next unfinished number,
going round from 999 to 1, or the card says that the grade is finished. Once all twelve are
finished, their winning card offers the lowest unfinished Gentle, if there is one.

## The rules that are proved

These hold for every mountain, and not just the twelve.

**Magma**
- **An injection adds exactly its lens's number of cells.** Every column keeps all of its older
  cells in their order, with the magma between them at the chosen row.
- An injection is refused exactly when it would leave the picture, have no rock above one of its
  columns, make a column taller than 15, begin in granite or touch a tunnel. Fresh magma never shares
  an edge with a tunnel.
- A day changes the rock only by its injection, and uses up just that lens. The meadow, the hollows
  and the gentians keep their columns.

**Boulders**
- **Each step that a boulder takes in a day is the steepest one down, and its own arrow breaks a
  tie.** It rolls after that day's injection, and stops only where there's no step down.
- Boulders roll one at a time, and can roll over each other or pile up. Of those that are free to
  roll, the lowest goes first, or the leftmost of equals.
- Each ends the day where it last stopped, and none is left above a drop. None is lost or doubled,
  and none has its arrow turned.

**Tunnels and water**
- **Tunnels connect only where their cells share an edge,** and always do there. So do veins of water.
- A spring comes up at the lowest ground over the vein that's joined to its source. Of equally low
  places it takes the one that's fewest columns from the source, however the vein winds. If two are
  as near, it takes the left one.
- The water runs both ways and never uphill, and stops only at a rise or at the picture's edge.

**Winning and losing**
- A game is won exactly when the door and any pup or larder are joined to the den, every boulder is
  on a flag's column, every gentian is watered and the meadow is unharmed.
- Water on the meadow loses at once, and so does a boulder that rolls onto it or across it. Otherwise
  a game that isn't won goes on until the lenses run out.

**Hints**
- **A hint marks a place for the lens that it was asked about, and the game can be won by injecting
  there.** There's no mark only if no win begins with that lens today. If it names another lens, a
  win does begin with that one.
- A hint never says that a mountain can't be finished when it can.
- Hints come from a search for a win. The moves that it finds do win, and it finds none only if there
  are none. That also holds when it's limited to fewer days.
- Each mountain comes with a winning first move, which a first day's hint takes on trust. That move
  is checked for a wild mountain, as below, and only tested for the twelve.

**Wild mountains**
- **Each can be won in its grade's number of days, and no fewer. The first move that comes with it
  begins a win.** That's checked on every call: the page makes mountains by chance until one passes,
  and it's the check that's proved. That one always does pass is only tested, on all 2,997.
- The next mountain is the grade's first unfinished one after this one, going round from 999 to 1.
  There's none only if all 999 are finished. Remembering which are finished is only tested.

**The forecast** under the picture is made from these facts about the day. The facts are proved, and
its words are only tested.
- A tunnel joins if any two of its cells were apart and will be joined, and shears if any two were
  joined and will be apart. That holds whether or not the marmot can reach them, and one day can do
  both. Veins go by the same rule.
- It knows whether any boulder rolls, whether the spring changes its column, and whether any gentian
  gains or loses its water.

### Where the proofs stop

The proofs are about the rules, in site/src/rules, and not about the page. So it's only tested that
the page hands the rules the right game, lens and place, that it draws and says what they answer, and
that it refuses a move once the game is over. There are two small proofs about the page. A flag
fits the height that it's given. And the distance that's worked out for a scroll brings a stretch of
the page into view if it fits, and is zero if it's in view already. Measuring the page is only tested.

They say that an answer is right, but not that one always comes: none rules out a hang or a panic,
and the rules do panic on a mountain with no den. They take the twelve mountains, the lenses' shapes,
what a cell of magma is and the limit of 15 as given.

## What's only tested

- The forecast's words. The line has to give each of the facts above, how many boulders roll, and
  whether the meadow is crushed or else flooded. It says "the ground rises" only if none applies.
- Which reason a refusal gives, and the numbers beside the goals.
- That the twelve mountains are read rightly from their sketches, have one den each, begin at rest
  with a clear meadow, and can be won.
- That no day hangs or panics. Every game on the twelve mountains is played out, but for depths that
  play alike. After each win, the marmot's way home keeps to her tunnels and ends in the meadow.
- That the hints win all twelve mountains and all 2,997 wild ones, whichever lens is picked on each
  day. The search is also compared with a search of every cell, on all twelve.
- That Hint asks about the picked lens, leaves it picked, costs no day and answers the same again, and
  that the mark goes or stays when another lens is picked.
- That all 2,997 wild mountains begin as a fair puzzle should, and that at most a fifth of a Gentle
  one's moves win. The variety of each grade's first hundred. Four of each grade are also searched at
  every cell for a shorter win, and four have every game played out.
- That a grade and a number always give the same mountain. A fingerprint of all 2,997 is pinned in
  maker.tests. The gate checks it on native code, and reads Sheer 417 back from the page. To check it
  on the Wasm that the page runs, use `stet test --wasm site/src/rules/wild/maker.tests`.
- That a wild mountain or a hint comes within two seconds. test/wild.mjs times the eleven that are
  slowest to make or to hint at, each lens's first hint on those, and one second day's hint. Given
  `--all` and a built site in SITE, it does so for every mountain.
- Choosing, the address, Copy link, and the wild mountains' counts and cards.
- That the arrow drawn on a boulder is the one that it obeys, and that each mountain's tunnels, water,
  flags, gentians, meadow and granite are drawn as they stand, and that a chamber is open, lit or
  dark. The tests read sample pixels.
- That the preview shows what the day then does: the lens, the lifted tunnels, the skyline, the
  stream and each boulder's trail. That's read back for eleven days, on four of the mountains.
- That the picture and Inject fit on the screen together, in windows from 280 by 240 up, and that
  cells are drawn where a pointer aims, on six kinds of screen.
- That a click, Enter or Inject makes the move that the line names, after 24 random mixes of the
  mouse, the keys and the wheel.
- That each of Hint's answers comes into view, from four places in each of six windows.
- That each kind of card comes into view and covers nothing, in five windows. test/large_text.mjs
  tries two cards with text of up to 32 pixels.
- The sentence about WebAssembly, on a fast line and a slow one, in test/no_wasm.mjs. The twelve's
  buttons in forced colors, in test/forced_colors.mjs.
- The night's animation, the controls, undo and the saved progress. The pen is a simulated one, in
  test/pen.mjs.

Nothing checks the scenery, or how the marmot is drawn on her way home.

## The code

site/src/rules has the rules and the levels, with no vars or views. There, hints.stet says what Hint
answers, and likeness.stet and proofs/solver.stet prove that its search misses no win.
site/src/picture paints a frame. In site/src, play.stet, progress.stet and address.stet have the
state, and the other files are the views and the input. Of those, aiming.stet says when a pointer has
the aim, and scrolling.stet brings Hint's answer and the card into view.

site/src/rules/wild makes a wild mountain. It draws the land and a plan of injections, sinks the
tunnels by what the plan will lift, plays the plan, and puts flags and gentians where the boulders
and the water went. Then fair.stet accepts it, or it's drawn again. Nearly any change in that folder,
or to the rules, changes mountains that players have shared.

Of Stet's own parts, it uses the look, icons, dialog, tooltips, toasts, shortcuts and extra/undo. The
rows of mountains and grades aren't widgets/tabs, because the arrow keys aim the magma, and choosing
a mountain throws away the game in progress. "There's no such mountain." isn't a toast, so that it
stays until the player goes on.
