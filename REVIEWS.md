# Reviews

## 2027-01-09, at 6c0f80a

**No bug found.**

### What I tried

All of it was on the built page, in Chromium.

- About 10,000 random steps in some 350 games, on the twelve and on wild mountains: Hint, H, L,
  picking, aiming, injecting, Undo and Restart. After each, the line, the goals, the picked lens, the
  mark and the card agreed with a separate model of the rules. That included 1,940 hints, checked by
  the model's own search. A first day's "no good place" on a three-day mountain wasn't searched.
- Tunnels' pixels at the middles, edges and corners of cells, on 144 wild mountains with a chamber,
  before and after a day. All 343 chambers were open, lit or dark, and nothing joined at a corner.
- Each lens's first hint on six of the slowest mountains. The longest took 0.6 s.
- Odd addresses and numbers, double and right clicks, drags on and off the picture, held keys, keys
  and typing during the night, keys in the help, and touch on four phone screens.
- Storage that's denied or full. The game goes on, and says that it couldn't save.

### For the owner to decide

1. **Hint sometimes marks nothing in a game that can be won.** This is README.md's open question. On
   Steep 20, Hint says "The Sill has no good place today. Pick the Dome, and ask again." It's true,
   but it gives away the order, which the player hadn't asked about. README.md's counts are right for
   the lens that's picked at the start. Counting any lens, a first day gets this answer on mountains
   8, 10 and 11, and on 336 wild ones.
2. **Without WebAssembly, the page is empty.** README.md says that it's needed, but the player is
   told nothing, and can't play even the twelve.
3. **On a phone held sideways, Hint can seem to do nothing.** At 667 by 375, open Steep 1, scroll
   down to Hint and tap it. The mark, the line and Inject are all above the screen, and nothing in
   view changes. At 844 by 390, the line shows but the mark doesn't.
4. **A click on Hint can be lost after typing a number.** On Steep 1, type 5 in the field and click
   Hint. Steep 5 opens, with one goal fewer, and Hint moves from under the mouse, so there's no hint.
   The same steps from Steep 5 to Steep 8 give one.
5. **After H, a click doesn't do what the preview shows.** On Steep 1, rest the mouse on column 3's
   bottom cell and press H. The preview and the line move to column 17, and there's no Inject button
   while the mouse is on the picture. A click injects in column 3. Enter takes the hint, and Undo
   takes the click back.
