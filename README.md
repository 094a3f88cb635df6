# Colors from Black Ink

A game of paper chromatography. Customers want particular colors, and all you have is a stream of
blacks and browns.

1. **Spot** an ink from the shelf, and stand its strip in water or spirit.
2. **Snip** out a band by dragging along the strip, once the bands have parted and before they crowd
   together at the top. Two taps work too, and so do the arrow keys and Enter.
3. **Soak** cuttings in a bottle. Blend them, drip one bottle into another, or add water.
4. **Deliver** the bottle when an order matches it. It joins your swatch book, which has 24 colors
   to fill, and the coins buy more jars and a broader nib.

It's written in Stet, whose pages are experimental. It has only been tried in Chromium.

    stet run --watch    # serves it at http://127.0.0.1:8080, and needs Node 22.15 or later
    stet test           # the page tests need Chromium
    stet prove
    stet release        # writes the site to site/dist

## The rules that it keeps

These are proved, for every move that returns. The claims are in site/src/rules/.

- **Each dye is conserved.** All that has been spotted is on a strip, in a cutting, in a bottle on
  the bench, in a delivered bottle or in the waste, to the microliter. Only spotting a strip brings
  dye in, and only throwing something away makes waste. Each row of the ledger adds up.
- **A cutting holds exactly what lay between its two cuts,** impurities included, and the strip
  keeps the rest. No dye is ever left in a gap. Soaking puts all of a cutting's dye in the bottle.
- **An order is accepted just when** it's open, the bottle holds the quantity asked for, and its
  measured match is at least 90%. Measuring the color and the match is only tested.
- **An order is paid only once.** No order is in the swatch book twice, a delivered bottle is left
  empty, and every coin in the purse or spent was paid for a swatch in the book.
- **Until the first sale, a strip that has been cut or is at its best stays just as it is,** through
  the passing of time and every move but a cut or throwing a strip away.
- **No order calls a measured match of 80% or more "Not close".**
- A move that's refused changes nothing.

app.stet also proves that starting over asks first, which relies on Stet's model of a page.

These are only tested:

- How fast dyes climb, and that bands part and then crowd together.
- That an uncut strip is at its best before any band crowds, and that the first sale sets waiting
  strips climbing again.
- That a mix has the color that Beer's law gives it, and that the dropper takes a fair sample.
- That the change an order names for a near miss raises the match.
- That all 24 orders and their first repeats can be filled, for one stream of inks. Unseparated ink
  at full strength fills none.
- Everything on the screen: the drawings and figures, turning a gesture into two cuts, the rest
  of the customers' advice, saving, and a second tab.

Nothing checks how the sounds sound.

## What the brief left open

- Solvent can't cross a gap. Whatever is above a cut stops, and the cut becomes the new top.
- Dye that's exactly on a cut goes with the paper above it. A cut that holds no dye is refused.
- Until the first sale, no strip spoils. An uncut strip climbs to its best and waits there. A strip
  that has been cut waits from the moment of that cut, however early, and a refused cut doesn't
  count. Nothing on a waiting strip moves, even after a reload, and it can still be cut or thrown
  away. It says "waiting for you", or "no color left" if only soot or nothing remains on it. From
  the first sale on, every strip climbs.
- Time runs at a quarter speed in the middle of a cut. It stops behind a dialog, in a hidden tab and
  on Pause, when you can still cut.
- Ink and water are free, and orders have no deadline, so nobody can get stuck.
- The match is 100, less 250 times the distance between the two colors in Oklab, rounded. It's 95
  for a tip of a quarter of the price, and 98 for a half. The customer takes the whole bottle.
- At a match of 80% to 89%, whichever dyes are in the bottle, an order names one change that raises
  the match. It looks at more or less water, more of a dye in its recipe and less of any other, and
  if it finds nothing that helps, it says "Close, but not quite." It judges by proportions, so a
  full bottle may need some dripped out first. Only a match below 80% is called "Not close".
- After the 24th order the customers come round again, and want 4 ml more. Those are new orders.
- The game is saved in the browser after each move, and every two seconds while ink climbs. If it's
  open in two tabs, the last to save wins, and the other follows it and pauses. A save whose dye or
  coins don't add up isn't loaded.

## The code

- site/src/rules/ has the rules, with no vars or views. Start at workshop.stet.
- site/src/paint/ draws on the canvases, and site/src/views/ has the markup and its styles.
- site/src/game.stet has the state, and clock.stet moves it on.
- saved/ records the layout of a saved game. Run `stet accept` after changing that.

It uses Stet's look, icons, dialog, tabs, toasts, tooltips, shortcuts and data_table. It leaves
three parts that might have fitted. The scissors aren't a range_slider, because a cut is one stroke
that starts anywhere, and they don't use extra/gestures, which gives motions to pan and zoom by and
not places on a strip. The loupe isn't a floating panel, because it never has to leave the rack.
