# Colors from Black Ink

This is a game of paper chromatography that runs in a web page. Customers want particular colors,
and all you have is a stream of black and brown inks. Each ink is a mix of dyes, which part as they
climb a wet strip of paper. You snip out the bands, soak and blend them in bottles, and sell the
bottles. The aim is to fill a swatch book with all 24 colors.

## Your first sale

You need Stet, whose pages are experimental, and Node 22.15 or later. Run this from the project's
top, and open http://127.0.0.1:8080.

    stet run --watch

1. A new game has two strips climbing. Wait about 25 seconds, until both say "waiting for you".
2. Cut out the first strip's blue band. Press Tab until that strip has the focus. Then press End,
   Enter, Shift+Down six times and Enter. Dragging from above the band to below it works too.
3. The tray now has a cutting of 6.5 ml. Click it, to soak it in bottle A.
4. The order for Kingfisher shows a 100% match. Press its "Deliver" button.

A notice says "Kingfisher joins your swatch book. You're paid 12 coins, with a tip of 4." Press ? in
the game for more help.

## The rules and limits

A rule that's marked **Proved** holds for every input.
[A later section](#what-is-proved-and-what-is-only-tested) says what the proofs rest on, and how the
other rules are tested.

### Dye and moves

- **Proved:** Each dye is conserved to the microliter. All that has been spotted is on a strip, in a
  cutting, in a bottle on the bench, in a delivered bottle or in the waste. Only spotting from a pot
  brings dye in. Only throwing away or rinsing out makes waste, of just that thing's dye.
- **Proved:** Each figure in the book's ledger is the total for its place, and each row adds up.
- **Proved:** A move touches only the jar, pot, cutting, bottles or order that it acts on, and one
  that's refused changes nothing. Strips only climb by the passing of time.
- Only the ledger shows odd microliters. A cutting of less than 0.1 ml is labeled "0.0 ml".

### Strips

- You spot an ink by choosing its pot, and then water or spirit under an empty jar. Every pot looks
  black or brown, whatever its dyes would really make.
- Each dye climbs at its own speed in each solvent, so bands part and later crowd at the top.
- **Proved:** Solvent can't cross a gap, so the lowest cut is a strip's new top. Nothing above a cut
  moves, and no dye crosses one.
- **Proved:** While a strip climbs, its solvent rises at a steady pace to the top, and wet dye rises
  until it's within 4 mm of there. No dye sinks or outruns the solvent.
- **Proved:** Until the first sale, no strip spoils. An uncut strip waits at its best, before any
  band crowds, and a cut one waits from the moment of that cut. A waiting strip stays just as it is
  until you cut it or throw it away. From the first sale on, none waits.
- **Proved:** A waiting strip says "waiting for you", or "no color left" if only soot or nothing
  remains on it.

### Cutting

- One drag makes both cuts, and so do two taps, or the arrow keys and Enter.
- **Proved:** A cutting holds exactly what lay between its two cuts, impurities included. Dye that's
  exactly on a cut goes with the paper above it. The strip keeps the rest just where it was, and no
  dye is left in a gap. A cut is refused if it holds no dye, or if the tray is full.
- **Proved:** A finger or a stylus that keeps within 12 pixels up or down has tapped, just where it
  landed. One tap cuts nothing out, and a second asks for just the paper between the two. A touch
  that strays further is a drag from where it landed, so a shorter cut takes two taps.
- A finger or a stylus can be lifted away between two taps. A mouse that leaves the strip drops its
  first cut.

### Bottles

- **Proved:** Soaking puts all of a cutting's dye in the bottle, and leaves the water as it is. The
  water slider changes only the water.
- **Proved:** Dripping into another bottle moves the volume asked for, or all that there is, and is
  refused just when that wouldn't fit. Each dye moved is within 7 microliters of its fair share.
- A bottle holds 30 ml, and a drip is 0.5 ml. A mix has the color that Beer's law gives it, with
  every microliter of an impurity counted.

### Parting a bottle again

- "Part again" chooses the bottle in use as the ink, and moves nothing. Empty jars preview its
  present dyes in both solvents. The page scrolls to the jars' buttons if they're out of sight, and
  if no jar is empty, a notice says to throw a strip away.
- The choice goes back to the pot when the bottle has no dye left, when you pick a pot or another
  bottle, and on a reload. Filling the bottle again doesn't bring the choice back.
- **Proved:** Spotting the bottle starts a second run, with exactly its dye on the pencil line of a
  whole strip. The water dries away, and the broad nib adds nothing. Only that bottle and that jar
  change, so it's free, the shelf stays as it is and no ink becomes tried. It's refused just when
  the jar is taken or doesn't exist, or the bottle has no dye.
- From then on, a second run is a strip like any other.

### Putting things back

- **Proved:** "Put back" returns the last strip, cutting or bottle that you threw away or rinsed
  out, just as it was. Only that one is remembered, even if it's only water, and it lasts through
  any wait and any other move. It comes back once, for free. Its dye counts as waste until then, and
  nothing else ever leaves the waste.
- **Proved:** It goes to its own jar, place in the tray or bottle, or to the first empty one if that
  has been filled, even with water. Nothing is replaced, moved aside or mixed with it. It's refused
  just when nothing is remembered or no place is empty.
- A notice says if it went to another place, or if there was none. The button is disabled when
  nothing is remembered, and it never changes which pot or bottle is chosen.
- With a strip in every jar, you can only put one back by buying a jar. Throwing another away frees
  a jar, but then that's the one that's remembered.

### Orders and coins

- The match is 100, less 250 times the distance between the two colors in Oklab, rounded.
- **Proved:** A bottle is accepted just when the order is open, the bottle holds at least the
  quantity asked for, and it matches by 90% or more. The customer takes the whole bottle.
- **Proved:** An order is paid only once, and is in the book only once. A match of 95% earns a tip
  of a quarter of the price, and 98% earns a half.
- **Proved:** No order is skipped or lost. Three are always open, each stays until it's filled, and
  the next by number takes its place. After the 24th, the customers come round again with new orders
  for 4 ml more. The book is complete just when it has all 24 colors.
- **Proved:** Every coin, held or spent, was paid for a swatch in the book. Coins are only spent on
  upgrades, which are two more jars and a broad nib, and each one that's bought is given.
- Ink and water are free, and orders have no deadline, so nobody can get stuck.

### What customers advise

- **Proved:** An order advises parting a bottle again just when three things hold. The match is
  below 80%, with the water and without it. The bottle has enough of each dye in the recipe for the
  quantity ordered. And at least a quarter of its dye isn't in the recipe.
- The words are "It's all in there. Part it again." They don't promise that one run will do, since
  some dyes need one solvent and then the other.
- At a match of 80% to 89%, whatever the dyes, an order names a change or says "Close, but not
  quite." It tries more or less water, more of a dye in its recipe and less of any other. It judges
  by proportions, so a full bottle is given the same change.
- Below 80%, a bottle that isn't to be parted is worth keeping if its main dye is in the recipe and
  one change reaches 80%, or if its dyes wouldn't be "Not close" without their water. The order
  names the best change that it finds, however small the gain, or says "A good start, but not there
  yet." The rest are "Not close".
- **Proved:** No order calls a match of 80% or more "Not close". Nor does it say that of a watered
  bottle, unless it would of the same dyes with no water.
- Water can still turn that advice round twice. Mint calls 3 ml of blue "Not close" with no water
  and with 25 ml, but not with 15 ml.
- **Proved:** Some amount of the change that's named raises the match. It may not fit in the bottle,
  or be enough for a sale. The order says to drip some out just when it asks for more dye or water
  and the bottle has less than 0.5 ml of room.

### Time and pausing

- The ink keeps time at 4 frames a second or more, and slows down below that. It runs at a quarter
  speed in the middle of a cut.
- **Proved:** Adding up the frames' times never gains or loses a millisecond, and time passes in
  steps of a second at most, which an uncut strip needs if it's to stop in time.
- Time stops behind a dialog, in a hidden tab and on Pause. It also stops when only soot is left to
  move, so soot may never reach the top.
- You can make every move in a pause, and a strip that you spot then waits with the rest. A pause
  lasts until you resume or start over, even through a reload or in another tab.
- Holding P down keeps turning the pause on and off.

### Saving

- **Proved:** The page tries to save after each move.
- It also saves every two seconds while ink climbs, and as a strip stops. The save is in the
  browser. After a reload, a waiting strip still waits, and the thing to put back is still
  remembered. A browser that's killed can lose its last minute of moves.
- If the game is open in two tabs, the last to save wins. The other follows it without asking, and
  pauses. A tab that the browser had frozen does so when it's next shown.
- A save is checked each time that it's loaded. It's turned away if a dye doesn't add up or hangs in
  a gap, if the thing to put back has more of a dye than the waste does, if the coins held and spent
  aren't what the swatches were paid, or if an order is missing or repeated.
- A forgery that keeps those right gets through. Loading doesn't check what a swatch was paid or
  what upgrades cost, so a player can raise a swatch's pay and their purse together, or take the
  upgrades for nothing.
- If the page opens on a save that can't be read or is turned away, it says "Your saved game
  couldn't be read." in place of the workshop. The save stays as it is until you press "Start a new
  game", or another tab saves a game, which this one then follows. A game that's already open takes
  no notice of such a save, and saves over it.
- **Proved:** Starting over asks first. Giving up an unreadable save is the only other way for a tab
  to begin a new game in place of a saved one.
- Saves from earlier versions still load. But a version from before second runs can't read a save
  that has one in a jar, or an odd amount in a cutting. One from before "Put back" forgets what was
  last thrown away, which stays waste.

### The screen

- From 320 pixels up, the page fits the window's width, whatever has been bought. The masthead, with
  "Put back" and Pause, stays in view however the page is scrolled.
- On a phone on its side, the shelf stands beside the rack and the bench is underneath, so that
  whole strips show without scrolling. That takes 496 pixels, and a narrower window has one column.
- No button or notice lies over a strip, though notices can cover a rack that has been scrolled.
  Only the newest two notices show at once.
- None of the rack's buttons lies over another. In a window that's shorter than any phone, such as
  568 by 260, the tops of the bins can go behind the masthead.
- The loupe, which previews a cut, covers no paper. It's just above the rack, or on another side of
  it if the page has been scrolled too far for that.
- A double click makes one move, except on the dropper.
- On a phone, a scroll that starts on the water slider pours water.
- Every picture is painted again if the browser's graphics restart.
- In a high-contrast theme, dyes, bottles and orders keep their colors. Words and earned stars take
  the theme's, and the chosen pot and bottle have a heavy border. In a light one, the glass of the
  jars and bottles is faint.

## What is proved, and what is only tested

The rules that are marked above are proved by claims in site/src/rules/. Three are proved of the
page, and rely on Stet's experimental model of one: saving after a move, in game.stet, and starting
over and the size of time's steps, in app.stet.

The proofs rest on these things, which are only tested:

- A control makes the right move, the screen shows the result in the right words, and no move
  panics.
- A save is really written, with books of up to 48 swatches, and a reload brings it back.
- A bottle's color and its match are worked out rightly. The proofs take the match as it's measured.
- The page tells a finger or a stylus from a mouse, and finds the mark under it.
- The page times its frames, knows when a cut is under way, and passes the time on to the strips.

The unmarked rules are only tested, except for the limits, which are just what has been seen. The
tests also show that all 24 orders and their first repeats can be filled from one stream of inks,
and that unparted ink at full strength fills none. Nearly every near miss, and nearly every bottle
of good dye in too much water, is given a change.

The page's width and its buttons are tested on 46 sizes of screen, with each number of upgrades.
Notices, the loupe and the masthead are tested on at least 13, of which four are phones on their
sides. The scripts in test/ play the built site with an emulated phone, stylus and high-contrast
themes, and crash Chromium's graphics with an emulated GPU and without.

The game has only been tried in Chromium, and with no real phone, stylus, GPU or high-contrast
theme. A frozen tab is only simulated, and a stylus that leaves the window stands in for one that's
lifted out of range. Nothing checks how the sounds sound.

## The code

    stet prove           # proves the claims
    stet test --scripts  # needs Chromium, and Python 3.10 or later
    stet release         # writes the site to site/dist

- site/src/rules/ has the rules, with no vars or views. Start at workshop.stet.
- site/src/game.stet has the state and shows the notices, and clock.stet moves it on.
- site/src/paint/ draws on the canvases, and site/src/views/ has the markup and its styles. All the
  styles for a phone on its side are at the end of site/style.css.
- Tests are beside the code. They share the games in rules/games.tests, the steps in player.tests
  and the sizes in screens.tests. The scripts share test/chromium.py.
- saved/ records the layout of a saved game, so run `stet accept` after changing that.
  site/src/rules/golden/ has games that earlier versions saved, which have to go on loading.

The page uses Stet's look, icons, dialog, tabs, toasts, tooltips, floating, shortcuts and
data_table. It leaves two parts that might have fitted. The scissors aren't a range_slider, because
a cut is one stroke that starts anywhere. They don't use extra/gestures, which gives motions to pan
and zoom by, and not places on a strip.
