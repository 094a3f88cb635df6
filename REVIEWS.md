# Reviews

## 2027-01-08, of e7baf75

I read the rules, the claims and the views, and played the built site in Chromium, with a mouse and
as an emulated phone. I found one bug, which is in the layout. I found no dye or coin made or lost.

### The bug

**On an upright phone, "Put back" scrolls out of sight while the broad nib or the fifth jar is for
sale.** That's from buying the fourth jar until buying the fifth.

- **Input.** Use Chromium's mobile emulation at 390 by 800, with touch (`mobile: true` in
  `Emulation.setDeviceMetricsOverride`). In a new game, let both strips reach their best. Cut 69 to
  100, 49 to 69 and 30 to 49 mm from the first, and 42 to 62 and 62 to 95 from the second. Sell the
  first four cuttings to Kingfisher, Buttercup, Raspberry and Marigold, soak the fifth, and buy the
  fourth jar. Swipe down to the bottles from the top of the page, and tap "Rinse out". Then do the
  same in a game that has the broad nib too. I used a prepared save for that.
- **The right answer.** All of "Put back" is in view. The ticket says "in view straight after the
  slip, without scrolling, on a phone too", and its case 7 names this screen. README.md says that
  the masthead "stays in view however the page is scrolled".
- **What it did.** With the fourth jar, the top 27 of the button's 44 pixels are off the screen.
  With the nib too, none of it shows, and nor does Pause. They come back on scrolling up. The offer
  also runs off the right edge, so that the fifth jar's price reads "Buy 15" and half a digit, and
  the page is wider than the screen, at 405 and then 413 pixels.

These are the pixels of the button that show after a swipe down, out of 44:

| Screen     | No upgrade | Fourth jar | And the nib | And the fifth jar |
|------------|------------|------------|-------------|-------------------|
| 320 by 640 | 20         | 0          | 0           | 42                |
| 360 by 740 | 39         | 4          | 0           | 44                |
| 375 by 667 | 44         | 15         | 1           | 44                |
| 390 by 800 | 44         | 17         | 0           | 44                |
| 430 by 840 | 44         | 34         | 18          | 44                |

I measured from `visualViewport.offsetTop`, and checked the two cases above in screenshots. The
button's bounding box alone says that it's in view. No real phone was tried.

### For the owner to decide

README.md names each of these. I tried them, and each could hurt a player.

1. **A strip can be remembered, and yet out of reach.** With every jar full, throw a strip away and
   spot another in its jar. "Put back" is refused, and freeing a jar forgets the strip. Only buying
   a jar helps, and there are just two to buy. The ticket says "I can get on with other work and put
   it back later". Should it swap with the strip that's there?
2. **Rinsing out plain water forgets a blend.** Rinse 6.5 ml of blue from A, and then 0.1 ml of
   water from B. "Put back" returns the water, and the blue is gone for good. Should water count?
3. **A browser that's killed loses moves, with no warning.** I killed it 2 seconds after a sale. The
   game came back with the bottle unsold and no coins. Stet's storage has `area: :unsent` for work
   that mustn't be lost. Is that wanted here?
4. **Water alone turns the advice round, twice.** Of 3 ml of blue, Mint says "Not close. Start from
   green." with no water, "It needs more green." with 15 ml, and "Not close" again with 25 ml.
5. **On a phone, a notice can cover a button of a rack that has been scrolled.** After a sale, one
   lay over "Buy" and took the tap. It goes after 5 seconds.

### What else I tried, and found right

- Some 6,800 random cuts, presses, waits and reloads, with five jars, by mouse and by touch. After
  each I added up every dye in the save myself, and compared the tray, the bottle, the tap and "Put
  back" with it. Each cutting held only dye from between its cuts. Two cuts by touch landed off
  their aim. In the one that I logged, the page scrolled during the stroke. I couldn't repeat it at
  will, and suspect my script.
- Rinsing in one window and putting back in another, while strips climbed.
- A save that's cut short, and five that each break one rule. All are turned away. A save that's
  spoiled under an open game is saved over, and a copy is kept. Full storage gets a notice.
- A double tap on "Part again" at many scroll positions, where the page scrolls a bin or a jar's
  button under the finger. It never made a move.
- The tap with odd microliters, and going between a nearly full bottle and a watery one.
- What each of the 24 orders says of its main dye alone.
- The masthead in 90 sizes of desktop window.
- A book of 1,000 swatches, with five strips climbing. It ran at 60 frames a second, and the book
  opened in 2 seconds.
