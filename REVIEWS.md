# Reviews

## 2027-01-08, of e7baf75

I read the rules, the claims and the views, and played the built site in Chromium, with a mouse and
as an emulated phone. I found one bug, which is in the layout. I found no dye or coin made or lost.

### The bug

**On an upright phone, "Put back" scrolls out of sight while the broad nib or the fifth jar is for
sale.** That's from buying the fourth jar until buying the fifth.

- **Input.** Use Chromium's mobile emulation at 390 by 800, with touch (`mobile: true` in
  `Emulation.setDeviceMetricsOverride`). In a new game, let both strips reach their best. Cut 69 to
  100, 49 to 69 and 30 to 49 mm from the first, and 42 to 62 and 62 to 95 from the second. Sell the
  first four cuttings to Kingfisher, Buttercup, Raspberry and Marigold, soak the fifth, and buy the
  fourth jar. Swipe down to the bottles from the top of the page, and tap "Rinse out". Then do the
  same in a game that has the broad nib too. I used a prepared save for that.
- **The right answer.** All of "Put back" is in view. The ticket says "in view straight after the
  slip, without scrolling, on a phone too", and its case 7 names this screen. README.md says that
  the masthead "stays in view however the page is scrolled".
- **What it did.** With the fourth jar, the top 27 of the button's 44 pixels are off the screen.
  With the nib too, none of it shows, and nor does Pause. They come back on scrolling up. The offer
  also runs off the right edge, so that the fifth jar's price reads "Buy 15" and half a digit, and
  the page is wider than the screen, at 405 and then 413 pixels.

These are the pixels of the button that show after a swipe down, out of 44:

| Screen     | No upgrade | Fourth jar | And the nib | And the fifth jar |
|------------|------------|------------|-------------|-------------------|
| 320 by 640 | 20         | 0          | 0           | 42                |
| 360 by 740 | 39         | 4          | 0           | 44                |
| 375 by 667 | 44         | 15         | 1           | 44                |
| 390 by 800 | 44         | 17         | 0           | 44                |
| 430 by 840 | 44         | 34         | 18          | 44                |

I measured from `visualViewport.offsetTop`, and checked the two cases above in screenshots. The
button's bounding box alone says that it's in view. No real phone was tried.

### For the owner to decide

README.md names each of these. I tried them, and each could hurt a player.

1. **A strip can be remembered, and yet out of reach.** With every jar full, throw a strip away and
   spot another in its jar. "Put back" is refused, and freeing a jar forgets the strip. Only buying
   a jar helps, and there are just two to buy. The ticket says "I can get on with other work and put
   it back later". Should it swap with the strip that's there?
2. **Rinsing out plain water forgets a blend.** Rinse 6.5 ml of blue from A, and then 0.1 ml of
   water from B. "Put back" returns the water, and the blue is gone for good. Should water count?
3. **A browser that's killed loses moves, with no warning.** I killed it 2 seconds after a sale. The
   game came back with the bottle unsold and no coins. Stet's storage has `area: :unsent` for work
   that mustn't be lost. Is that wanted here?
4. **Water alone turns the advice round, twice.** Of 3 ml of blue, Mint says "Not close. Start from
   green." with no water, "It needs more green." with 15 ml, and "Not close" again with 25 ml.
5. **On a phone, a notice can cover a button of a rack that has been scrolled.** After a sale, one
   lay over "Buy" and took the tap. It goes after 5 seconds.

### What else I tried, and found right

- Some 6,800 random cuts, presses, waits and reloads, with five jars, by mouse and by touch. After
  each I added up every dye in the save myself, and compared the tray, the bottle, the tap and "Put
  back" with it. Each cutting held only dye from between its cuts. Two cuts by touch landed off
  their aim. In the one that I logged, the page scrolled during the stroke. I couldn't repeat it at
  will, and suspect my script.
- Rinsing in one window and putting back in another, while strips climbed.
- A save that's cut short, and five that each break one rule. All are turned away. A save that's
  spoiled under an open game is saved over, and a copy is kept. Full storage gets a notice.
- A double tap on "Part again" at many scroll positions, where the page scrolls a bin or a jar's
  button under the finger. It never made a move.
- The tap with odd microliters, and going between a nearly full bottle and a watery one.
- What each of the 24 orders says of its main dye alone.
- The masthead in 90 sizes of desktop window.
- A book of 1,000 swatches, with five strips climbing. It ran at 60 frames a second, and the book
  opened in 2 seconds.

## 2027-01-08, of 87c371b

The code is the same as in the review above, so I looked where that one didn't: a whole game, shaky
fingers, the keyboard, and things that the browser does to a page. I played the built site in
Chromium, with no real phone. I found four bugs. None of them makes or loses dye or coins.

### The bugs, worst first

**1. If the browser's graphics restart, every picture goes blank and stays so.**

- **Input.** In a new game, let both strips reach their best. Send `Browser.crashGpuProcess` by the
  DevTools protocol, which stands in for a graphics driver being reset. Chromium recovers, and sends
  each canvas `contextlost` and then `contextrestored`.
- **The right answer.** The workshop is drawn again. The game is played by looking at the bands.
- **What it did.** The strips, jars, pots, bottles and orders' colors all vanished, with no notice.
  The tags said "waiting for you" under empty space. All 14 canvases were still blank after 30
  seconds, a resize, a pause, the help and a visit to another tab. A blind cut brought back that
  one strip. A reload brought back everything, and nothing was lost.

**2. On a phone, a tap that slides a few pixels cuts out a sliver, and not the band.**

- **Input.** Use mobile emulation at 844 by 390, with touch. In a new game, let both strips reach
  their best. Tap the first at 99 mm. Then tap it at 69 mm, moving up 4 pixels before lifting.
- **The right answer.** A cutting of the blue band, as a still finger gets: 6.5 ml. README.md says
  "Two taps work too", and Chromium counts this as a tap, since it sends a click. A tap on Pause
  that slides 12 pixels still presses it.
- **What it did.** It dropped the first cut, and cut 69 to 71 mm, which is 0.1 ml. At five aims
  around 69 mm, a slide of 3 pixels did that once, and one of 5 pixels every time. At 390 by 800,
  5 pixels did it twice, and 8 every time.
- **The harm.** A first tap does it too, and a cut can't be put back. After the first sale, a tap
  at 35 mm on a climbing strip slid 5 pixels and cut 35 to 37 mm. That stopped everything above
  the cut for good, and the rest crowded under it.

**3. On a small phone on its side, a tap on the edge of "Spirit" spends 150 coins.**

- **Input.** Use mobile emulation at 568 by 320 or 640 by 360. Have the fourth jar, the nib and 170
  coins, with jar 4 empty. I added the coins to a played save. Tap jar 4's "Spirit", 3 pixels inside
  its right edge.
- **The right answer.** A strip is spotted in spirit, for free. No button should lie over another.
- **What it did.** It said "A fifth jar is yours.", and left 20 coins. "Buy 150" covers 12 of that
  button's 32 pixels on the first screen, 4 of 39 on the second, and 2 of 42 at 667 by 375. It's
  clear at 740 by 360 and 844 by 390. It's the same offer as in the last review's bug.

**4. In a high-contrast theme, every match shows three stars, and the bottle's color is wrong.**

- **Input.** Emulate `forced-colors: active`, as Windows' contrast themes set it. In a new game,
  cut 49 to 100 mm from the first strip at its best, and soak it.
- **The right answer.** No stars for a match below 90%, and the bottle's green over each sample.
- **What it did.** Raspberry says "11% match ★★★", with all three lit. The bottle's color is a black
  disc in a dark theme, and a white one in a light theme, where the chosen pot's name can't be seen
  either. The percentages and the advice are right.

### For the owner to decide

1. **Holding P turns the pause on and off with each repeat of the key.** After 1 or 3 repeats the
   ink was running, and after 2 or 4 it was paused. Should a held key count once, as Enter does?
2. **On a phone, a scroll that starts on the water slider pours water.** One swipe up the page put
   21.4 ml into 6.5 ml of blue. The slider is the browser's own, and can be slid back.

### What else I tried, and found right

- A whole game by mouse and keys, on a quickened clock: all 24 colors, three repeats and the three
  upgrades. Each cutting held just the grains between its cuts. Each match agreed with my own working
  of Beer's law and Oklab, and the purse with the prices and tips. The book opened at the 24th.
- Over that game the page's elements and listeners didn't pile up, and its heap stayed under 6 MB.
- The ledger's sums and sorting after that game, and the book, ledger and help on a phone both ways up.
- With four jars and with five, on 13 screens, the middle of every enabled button can be pressed.
- A double click or tap on "Start a new workshop…", on five screens. It never answers the question.
- The Tab order, shortcuts behind a dialog, and changing bottles by key while on the water slider.
- Broad fingertips on the top of a strip, which never hit its bin.
- Leaving the page and coming Back, which keeps the pause and the thing to put back.
- A browser that blocks storage. The game plays, and says that it can't save.
