# Reviews

## 2027-01-09, at 6c0f80a

**No bug found.**

### What I tried

All of it was on the built page, in Chromium.

- About 10,000 random steps in some 350 games, on the twelve and on wild mountains: Hint, H, L,
  picking, aiming, injecting, Undo and Restart. After each, the line, the goals, the picked lens, the
  mark and the card agreed with a separate model of the rules. That included 1,940 hints, checked by
  the model's own search. A first day's "no good place" on a three-day mountain wasn't searched.
- Tunnels' pixels at the middles, edges and corners of cells, on 144 wild mountains with a chamber,
  before and after a day. All 343 chambers were open, lit or dark, and nothing joined at a corner.
- Each lens's first hint on six of the slowest mountains. The longest took 0.6 s.
- Odd addresses and numbers, double and right clicks, drags on and off the picture, held keys, keys
  and typing during the night, keys in the help, and touch on four phone screens.
- Storage that's denied or full. The game goes on, and says that it couldn't save.

### For the owner to decide

1. **Hint sometimes marks nothing in a game that can be won.** This is README.md's open question. On
   Steep 20, Hint says "The Sill has no good place today. Pick the Dome, and ask again." It's true,
   but it gives away the order, which the player hadn't asked about. README.md's counts are right for
   the lens that's picked at the start. Counting any lens, a first day gets this answer on mountains
   8, 10 and 11, and on 336 wild ones.
2. **Without WebAssembly, the page is empty.** README.md says that it's needed, but the player is
   told nothing, and can't play even the twelve.
3. **On a phone held sideways, Hint can seem to do nothing.** At 667 by 375, open Steep 1, scroll
   down to Hint and tap it. The mark, the line and Inject are all above the screen, and nothing in
   view changes. At 844 by 390, the line shows but the mark doesn't.
4. **A click on Hint can be lost after typing a number.** On Steep 1, type 5 in the field and click
   Hint. Steep 5 opens, with one goal fewer, and Hint moves from under the mouse, so there's no hint.
   The same steps from Steep 5 to Steep 8 give one.
5. **After H, a click doesn't do what the preview shows.** On Steep 1, rest the mouse on column 3's
   bottom cell and press H. The preview and the line move to column 17, and there's no Inject button
   while the mouse is on the picture. A click injects in column 3. Enter takes the hint, and Undo
   takes the click back.

## 2027-01-09, at f5ae01d

**No bug found.** The code is as it was for the review above, so its five points stand. This one
looked elsewhere.

### What I tried

On the released page, in Chromium:

- Winning all 2,997 wild mountains by their hints, with a lens picked at random each day and the
  clock sped up. Each grade was one sitting, by "Next mountain". The days, goals, cards, addresses
  and saved counts were right, nothing panicked, and the JavaScript heap stayed under 6 MB.
- Each lens's first hint on mountains 9 to 12 and three slow Sheer ones, with the processor slowed
  six times. The longest took 1.2 s.
- Saved progress with two tabs, a frozen tab, Back and Forward, a save that's cut short or edited,
  and a browser that's killed.
- Undoing a win, a card that comes while the help is open, a double click on "Next mountain", two
  fingers, turning a phone in the night, the wheel, Caps Lock and Copy link with no clipboard API.
- Pictures of the cards and the help on small screens, and of large text and high contrast.

On the rules:

- Every game, but for depths that play alike, on the twelve, all Gentle and Steep mountains and
  Sheer 1 to 30. None is won with a day to spare, and no boulder ends above the picture or rolls
  twice in a day.
- maker.tests as Wasm, which the gate doesn't run. It passes, with the same fingerprints.

### For the owner to decide

1. **After the wheel, a click doesn't do what the preview shows.** In a window of 800 by 700, open
   mountain 3, point at column 9, 2 deep, and scroll down 120 pixels without moving the mouse. The
   preview and the line still show that winning move. A click goes to the cell that's now under the
   mouse, and gets "Too close!". Where that cell is allowed, it injects there, and Undo takes it
   back. This is like point 5 above.
2. **A crash can lose the latest wins, with no warning.** I won five mountains in about 15 seconds
   and killed Chromium, and the last three were unfinished again. A lone win was lost after one
   second, and kept after ten. Two tabs that win within about 5 ms also lose one of the wins, but
   none was lost at 20 ms.
3. **A save that can't be read is dropped without a word.** With `{"finished":["First Stirrings",3]}`
   or a save that's cut short, every mountain shows as unfinished. The next win replaces it. The old
   text is kept under `progress.unread`, but the page never offers it back.
4. **The card can hide how the game ended, and can't be closed.** Win Sheer 3 at 844 by 390, and it
   covers the summit, the flag and nearly all of the boulder. With the browser's text at 24 pixels,
   in a window of 850 by 700, it covers nearly the whole picture, which is under 300 pixels wide.
5. **In high contrast, the twelve don't show which are finished.** With forced colors, finished and
   unfinished mountains have the same plain button.
6. **H does nothing on a Russian keyboard layout,** where that key types "р". The button still works.
