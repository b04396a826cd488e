# The Swelling Mountain

A puzzle on a 2D canvas. Push lenses of magma under a mountain, one a day, so that a marmot's broken
tunnels line up, boulders roll into flagged hollows and a spring finds her gentians. Keep the
boulders and the water off her meadow. There are twelve mountains, of one to three days each.

Point at the rock to see an outline of tomorrow, and click to inject. On a touch screen, drag to aim
and press Inject. On a keyboard, aim with the arrows and press Enter. Undo is free, and Hint shows a
winning move from where you are, or says that there's none. The browser remembers which mountains
you've finished, but not a game that's half played.

    stet run --watch    # serves the page, and needs Node 22.15 or later
    stet test           # the page tests need Chromium
    stet prove

It's written in Stet, whose pages are experimental. It has only been tried in Chromium.

## The rules that are proved

These hold for every mountain, in any call that returns.

- **An injection adds exactly its lens's number of cells.** Every column keeps all of its older
  cells in their order, with the magma between them at the chosen row.
- An injection is refused exactly when it would leave the picture, break the surface, make a column
  taller than 15, begin in granite or touch a tunnel. Fresh magma never shares an edge with a tunnel.
- **Each step of a boulder's path is the steepest one down, and its arrow breaks a tie.** The path
  ends only where there's no step down. Once the boulders have settled there are as many as before,
  and none is left above a drop.
- **Tunnels connect only where their cells share an edge,** and always do there. So do veins of water.
- A spring comes up at the lowest ground over its vein. Of equally low places it takes the one
  that's fewest columns from the source, and if two are as near, the left one. It never runs uphill,
  and stops only at a rise or at the picture's edge.
- No game is won while a boulder is outside a hollow.

## What's only tested

- That a day puts those rules together, and that each boulder is moved along its path. The lowest
  rolls first, or the leftmost of equals, and one boulder is ground to the next.
- That a win also needs every room joined and every gentian watered, and that a boulder or water on
  the meadow loses at once, even if the boulder only rolls across.
- That all twelve mountains can be won, and that the hints lead there. The hints' search skips
  depths that play alike, and is compared with a search of every cell on one small mountain.
- The controls, the goals, the saved progress and the drawing, which is read back by sample pixels.

## The code

site/src/rules has the rules and the levels, with no vars or views. site/src/picture paints a frame.
In site/src, play.stet and progress.stet have the state, and the other files are the views and the
input.

Of Stet's own parts, it uses the look, icons, dialog, tooltips, shortcuts and extra/undo. The row of
mountains isn't widgets/tabs, because the arrow keys aim the magma, and choosing a mountain throws
away the game in progress.
