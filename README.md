# Colors from Black Ink

A game of paper chromatography. Customers want particular colors, and all you have is a stream of
blacks and browns.

1. **Spot** an ink from the shelf, and stand its strip in water or spirit.
2. **Snip** out a band by dragging along the strip, once the bands have parted and before they crowd
   together at the top. Two taps work too, and so do the arrow keys and Enter.
3. **Soak** cuttings in a bottle. Blend them, drip one bottle into another, or add water.
4. **Deliver** the bottle when an order matches it. It joins your swatch book, which has 24 colors
   to fill, and the coins buy more jars and a broader nib.

If a bottle holds a dye that you don't want, **part it again**: spot the whole bottle onto a fresh
strip, in either solvent, and snip out what you do want.

If you throw away a strip or a cutting, or rinse out a bottle, by mistake, **put it back**.

It's written in Stet, whose pages are experimental. It has only been tried in Chromium.

    stet run --watch    # serves it at http://127.0.0.1:8080, and needs Node 22.15 or later
    stet test --scripts # the page tests need Chromium, and the scripts Python 3.10 or later too
    stet prove
    stet release        # writes the site to site/dist

## Limits

- A finger or a stylus that never moves more than 12 pixels up or down from where it landed has
  tapped, just where it landed. Anything longer is a drag, so a shorter cut takes two taps.
- Holding P down keeps turning the pause on and off.
- On a phone, a scroll that starts on the water slider pours water.
- A browser that's killed can lose its last minute of moves.
- Loading doesn't check what a swatch was paid or what upgrades cost. A player who edits their save
  can raise a swatch's pay and their purse together, or take the upgrades for nothing.
- A save that's missing an order is turned away.
- Dyes that are "Not close" without water can stop being so with some, and be so again with more.
  Mint says it of 3 ml of blue with no water and with 25 ml, but not with 15 ml.
- "It's all in there" counts the dye, and doesn't ask whether one run will part it. Some dyes need
  one solvent and then the other.
- Only the ledger shows odd microliters. A cutting of less than 0.1 ml is labeled "0.0 ml".
- A version from before second runs can't read a save that has one in a jar, or an odd amount in a
  cutting. One from before "Put back" forgets what was last thrown away, which stays waste.
- With a strip in every jar, one that was thrown away can only be put back by buying a jar. Throwing
  another away frees a jar, but then that's the one that's remembered.

## The rules that it keeps

These are proved of the game's moves, and the claims are in site/src/rules/. Four things that they
all rest on are only tested: that a control makes the right move, that the screen shows the result,
that a reload brings it back, and that no move panics. So is working out a bottle's color and its
match. The rules below take the match as it's measured.

- **Each dye is conserved.** All that has been spotted is on a strip, in a cutting, in a bottle on
  the bench, in a delivered bottle or in the waste, to the microliter. Only spotting from a pot
  brings dye in, only throwing something away makes waste, and only putting it back takes any out.
  Each figure in the ledger is the total for its place, and each row adds up.
- **What's put back is just as it was when it was thrown away.** It's remembered through any wait
  and any move, until the next thing is thrown away or rinsed out. It comes back once, for free, and
  just its dye leaves the waste. It goes to its own jar, place in the tray or bottle if that's
  empty, or else to the first empty one, and nothing else is touched. It's refused just when nothing
  is remembered or none is empty.
- **A second run starts with exactly the dye that left the bottle,** impurities included, on the
  pencil line of a whole strip. The bottle is left empty, and nothing but it and that jar changes.
  It's refused just when the jar is taken or doesn't exist, or the bottle has no dye.
- **A cutting holds exactly what lay between its two cuts,** impurities included, and the strip
  keeps the rest, just where it was. No dye is ever left in a gap.
- **One tap alone cuts nothing out.** A touch that keeps within 12 pixels is made where it landed,
  and a second one asks for just the paper between the two. One that strays further is a drag from
  where it landed. Telling a finger or a stylus from a mouse, and finding the mark under it, are
  only tested.
- **A move touches only the jar, pot, cutting, bottles or order that it's given,** or the place that
  it puts something back in. No strip moves except by the passing of time, and a move that's refused
  changes nothing.
- **Nothing goes astray at the bench.** Soaking puts all of a cutting's dye in the bottle, and
  leaves its water. The tap changes only the water. Pouring into another bottle moves the volume
  asked for, or all that there is, and is refused just when that wouldn't fit. Each dye that's
  poured is within 7 microliters of its fair share. Rinsing or throwing away turns just that
  bottle's, cutting's or strip's dye to waste.
- **A bottle is accepted just when** the order is open, the bottle holds at least the quantity asked
  for, and it matches by 90% or more.
- **An order is paid only once,** at its price plus the tip that the match has earned. No order is
  in the swatch book twice, and a delivered bottle is left empty. Every coin, held or spent, was
  paid for a swatch in the book. Coins are only spent on upgrades, and each one bought is given.
- **No order is skipped or lost.** Three are always open, each stays until it's filled, and the
  next by number takes its place. The book counts as complete just when it has all 24 colors.
- **Nothing above a cut moves,** and no dye crosses one. No dye outruns the solvent or sinks. While
  the clock runs and a strip isn't waiting, its solvent climbs at a steady pace to the top or the
  lowest cut, and wet dye rises until it's within 4 mm of there. The clock stops when only soot is
  left to move, so soot may never arrive. How fast each dye rises is only tested.
- **Until the first sale, no strip spoils.** An uncut strip stops before any band crowds. One that's
  at its best or has been cut stays just as it is, until you cut it or throw it away. It says that
  it's waiting if it has any color left. From the first sale on, none waits.
- **No order calls a match of 80% or more "Not close".** Nor does it say that of a watered bottle,
  unless it would of the same dyes with no water.
- **When an order asks for more or less of something, some amount of that raises the match.** It may
  not all fit in the bottle, or be enough for a sale. The order says to drip some out just when it
  asks for more dye or water and the bottle has less than 0.5 ml of room. The rest of the wording
  is only tested.
- **An order says to part a bottle again just when** three things hold. The match is below 80%, with
  the water and without it. The bottle has enough of each dye in the recipe for the quantity
  ordered. And at least a quarter of its dye isn't in the recipe.
- **The ink keeps time at 4 frames a second or more,** and runs at a quarter speed during a cut.
  Below that frame rate it slows down. What's proved is that adding up the frames' times never gains
  or loses a millisecond. Timing the frames, knowing that a cut is under way and passing the time on
  to the strips are only tested.

These are proved of the page, and rely on Stet's experimental model of one:

- **Starting over asks first.** The only other way to begin again is to give up a save that can't be
  read. This doesn't cover another tab, whose save replaces the game in this one without asking.
- **Time passes in steps of a second at most,** which an uncut strip needs if it's to stop in time.
  This claim and the one above are in site/src/app.stet.
- **After each move, the page tries to save.** The claims are on the twelve moves in
  site/src/game.stet. That the save is written is only tested, with books of up to 48 swatches.

A saved game is checked at run time, as it's loaded. It's turned away if a dye doesn't add up or
hangs in a gap, if the thing to put back has more of a dye than the waste does, if the coins held
and spent aren't what the book's swatches were paid, or if an order is missing or repeated. That
doesn't stop a forgery that keeps all of those right.

These are only tested:

- That no move panics, and that a game reads back from its save, or from an earlier version's.
- How fast dyes climb, that bands part and then crowd together, and that a second run's bands climb
  and spread as a pot's do.
- Whether a pot or a bottle is the chosen ink, and scrolling to the rack.
- That "Put back" leaves the pause and the chosen pot and bottle alone, its tooltip and notices, and
  that it's in view after a slip, on fifteen sizes of screen. test/phone.py checks that again after
  a swipe, on three emulated upright phones with each number of upgrades.
- That the page and the offer fit the window's width, and that none of the rack's buttons lies over
  another, on 44 screens from 320 pixels wide, with each number of upgrades.
- That a mix has the color that Beer's law gives it, with every microliter of an impurity counted,
  and the match between two colors.
- That nearly every near miss, and nearly every bottle of good dye in too much water, is given a
  change, and the words for each change.
- That a save which can't be read stays as it is until the player gives it up.
- That no ink moves in a pause, and that only resuming or starting over ends one.
- That all 24 orders and their first repeats can be filled, for one stream of inks. Unseparated ink
  at full strength fills none.
- When the clock stops, saving every two seconds, and saving a strip as it stops.
- Everything on the screen: the drawings, figures and labels, turning a gesture into two cuts, the
  rest of the customers' advice, and a second tab. The tests only simulate a frozen tab.
- That a double click makes one move, except on the dropper, and that no button, notice or loupe
  lies over a strip, on thirteen sizes of screen. Notices can still cover a rack that has been
  scrolled. Four of those screens are phones on their sides, which have to show whole strips.

Two taps with a stylus are tested by test/stylus.py, on the built site with Chromium's emulated pen.
Between the taps it hovers along the strip, off it, over the next one or out of the window, which
stands in for lifting it out of range. It also makes shaky taps and short drags. No real stylus has
been tried.

That every picture is drawn again when the browser's graphics restart is tested by test/graphics.py,
which crashes Chromium's graphics process, with an emulated GPU and without. No real GPU has been
tried.

High contrast is tested by test/contrast.py, on the pixels of Chromium's emulated dark and light
themes: that only earned stars are lit, that dyes keep their colors, and that words can be read.

Nothing checks how the sounds sound.

## What the brief left open

- Solvent can't cross a gap. Whatever is above a cut stops, and the cut becomes the new top.
- Dye that's exactly on a cut goes with the paper above it. A cut that holds no dye is refused.
- A finger or a stylus can be lifted away between two taps. A mouse that leaves the strip drops its
  first cut.
- "Part again" chooses the bottle in use as the ink, and moves nothing. Empty jars preview its
  present dyes in both solvents. If the jars' buttons are out of sight the page scrolls to the rack,
  and with no empty jar a notice says to throw a strip away.
- The choice goes back to the pot once the bottle has been spotted or has no dye left, on picking a
  pot or another bottle, and on a reload. Filling the bottle again doesn't bring the choice back.
- A second run takes all the dye that the bottle then holds, to the microliter, and the water dries
  away. It's free, the broad nib adds nothing, and it's neither new dye nor waste. The shelf doesn't
  change, and no ink becomes tried. From then on it's a strip like any other.
- "Put back" returns the last strip, cutting or bottle that was thrown away or rinsed out, just as
  it was then. Only that one is remembered, even if it's only water, and it's saved with the game.
  Its dye counts as waste until it's back. It's free, and doesn't end a pause or change which pot or
  bottle is chosen. The button is disabled when there's nothing to put back.
- A thing goes back to its own jar, place in the tray or bottle. If that has been filled since, even
  with water, it goes to the first empty one, and a notice says which. If none is empty, a notice
  says so, and it's still remembered. Nothing is ever replaced, moved aside or mixed with it.
- From 320 pixels up, whatever has been bought, the page fits the screen's width. The masthead,
  which has "Put back", stays in view however the page is scrolled.
- Until the first sale, no strip spoils. An uncut strip climbs to its best and waits there. A strip
  that has been cut waits from the moment of that cut, however early, and a refused cut doesn't
  count. Nothing on a waiting strip moves, even after a reload, and it can still be cut or thrown
  away. It says "waiting for you", or "no color left" if only soot or nothing remains on it. From
  the first sale on, every strip climbs.
- Time runs at a quarter speed in the middle of a cut. It stops behind a dialog, in a hidden tab and
  on Pause, when you can still make every move. A strip that's spotted then waits with the rest.
- A pause lasts until the player resumes or starts over, even through a reload or in another tab.
- Ink and water are free, and orders have no deadline, so nobody can get stuck.
- The match is 100, less 250 times the distance between the two colors in Oklab, rounded. It's 95
  for a tip of a quarter of the price, and 98 for a half. The customer takes the whole bottle.
- At a match of 80% to 89%, whichever dyes are in the bottle, an order names one change that raises
  the match. It looks at more or less water, more of a dye in its recipe and less of any other, and
  if it finds nothing that helps, it says "Close, but not quite." It judges by proportions, so a
  bottle with less than 0.5 ml of room is given the same change, and told to drip some out if that's
  more dye or water. Only a match below 80% is called "Not close".
- An order says "It's all in there. Part it again." if the match is below 80% both with the bottle's
  water and without it, the bottle has enough of each of the recipe's dyes for the quantity ordered,
  and at least a quarter of its dye isn't in the recipe. That comes before any other advice.
- Any other bottle below 80% is worth keeping if its main dye is in the recipe and one change
  reaches 80%, or if its dyes wouldn't be "Not close" without their water. The order then names the
  best change that it finds, however small the gain, or says "A good start, but not there yet." if
  none helps.
- After the 24th order the customers come round again, and want 4 ml more. Those are new orders.
- The game is saved in the browser after each move, every two seconds while ink climbs, and as a
  strip stops. If it's open in two tabs, the last to save wins, and the other follows it and pauses.
  A tab that the browser had frozen does so when it's next shown.
- If the page opens on a save that can't be read or is turned away, it says "Your saved game
  couldn't be read." in place of the workshop. The save stays as it is until "Start a new game" is
  pressed, or another tab saves a game, which this one then follows. A game that's already open
  takes no notice of such a save, and saves over it.
- Only the newest two notices show at once.
- The loupe covers no paper. It's just above the rack, or on another side of it if the page has been
  scrolled too far for that.
- On a phone on its side, the shelf stands beside the rack, so that whole strips show without
  scrolling. The bench is underneath. That takes 496 pixels, and a narrower window has one column.
- In a high-contrast theme, dyes, bottles and orders keep their colors. Words and earned stars take
  the theme's, and the chosen pot and bottle have a heavy border.
- Every pot looks black or brown, whatever its dyes would really make.

## The code

- site/src/rules/ has the rules, with no vars or views. Start at workshop.stet.
- site/src/paint/ draws on the canvases, and site/src/views/ has the markup and its styles.
- test/ has scripts for what a page test can't emulate. They share chromium.py.
- site/src/game.stet has the state, and clock.stet moves it on.
- saved/ records the layout of a saved game. Run `stet accept` after changing that.
  site/src/rules/golden/ has games that earlier versions saved, which have to go on loading.

It uses Stet's look, icons, dialog, tabs, toasts, tooltips, floating, shortcuts and data_table. It
leaves two parts that might have fitted. The scissors aren't a range_slider, because a cut is one
stroke that starts anywhere, and they don't use extra/gestures, which gives motions to pan and zoom
by and not places on a strip.
