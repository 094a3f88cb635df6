// The line of guidance over the rack. It leads through the first order, and then gives tips.
import ./bottle { Bottle }
import ./workshop { Workshop }

const tips: List<Text> = [
  "From now on the ink won't wait. Snip each band before it crowds in with the others at the top.",
  "Solvent can't cross a gap. Whatever is above a cut stops, and the cut becomes the new top.",
  "To blend, soak two cuttings in one bottle. For a finer touch, drip one bottle into another.",
  "Dyes that travel together in water may part in spirit, and the other way round.",
  "Pale colors need water, which makes your dye go further too.",
  "A match of 95% earns a second star and a tip, and 98% earns a third.",
  "Bands are purest in the middle. A narrow cut gives up quantity for color.",
  "The soot that stays on the pencil line is good for deepening a color.",
  "A muddy bottle isn't lost. Press Part again to spot it on a fresh strip, in either solvent.",
]

pub fn guidance(workshop: Workshop, bottle: Bottle) -> Str {
  strips = workshop.jars.filter_map(jar => jar)
  has_cutting = workshop.tray.any(slot => slot is not none)
  if workshop.book.is_empty() {
    if workshop.orders.any(order => order.accepts(bottle)) {
      return "That's a color somebody wants. Deliver it!"
    }

    if bottle.dyes.total() > 0 {
      return "Each order says what it makes of your bottle. Part again to unmix it, or rinse it out."
    }

    if has_cutting {
      return "Now pick your cutting from the tray, to soak it in a bottle."
    }
  }

  if strips.is_empty() {
    return "Choose an ink from the shelf, and then water or spirit under an empty jar."
  }

  if strips.all(strip => strip.stage() == :spent) {
    return "Throw away a spent strip with the bin over it, to free its jar."
  }

  if not workshop.book.is_empty() { return tips[(workshop.book.size - 1) % tips.size] }
  if strips.all(strip => not strip.is_ripe() and strip.gaps.is_empty()) {
    return "Black ink is several dyes in disguise. Watch them part as they climb…"
  }

  "Drag along a strip, from one side of a band to the other, to snip out its color."
}
