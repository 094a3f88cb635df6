// The blacks and browns that come into the workshop, and the solvents that part them.
import colors { Color }
import json { Json }
import random
import ./dye { Dye, Mix }
import ./light { Density }

// A spot from a pot is made of grains, each of which is this many microliters of one dye.
pub const grain_size = 100

// A recipe says how many grains of each dye are in one spot.
pub table Ink | label: Str   | recipe: Mix {
  lamp_black  | "Lamp black" | Mix { blue: 65, crimson: 60, yellow: 55, soot: 20 }
  walnut      | "Walnut"     | Mix { orange: 85, crimson: 60, blue: 35, soot: 20 }
  bog_oak     | "Bog oak"    | Mix { yellow: 75, crimson: 60, green: 45, soot: 20 }
  midnight    | "Midnight"   | Mix { blue: 75, violet: 45, orange: 45, crimson: 15, soot: 20 }
  sepia       | "Sepia"      | Mix { yellow: 65, orange: 40, violet: 55, soot: 40 }
  raven       | "Raven"      | Mix { green: 80, violet: 60, crimson: 40, soot: 20 }
}

pub Ink is Json

// The grains that a nib puts down.
pub fn Ink.spot(self, is_broad: Bool = false) -> Mix {
  claim every dye: Dye {
    result.amount(dye) == @recipe.amount(dye) + if is_broad { @recipe.amount(dye) / 2 } else { 0 }
  }

  if is_broad { Mix.by(dye => @recipe.amount(dye) * 3 / 2) } else { @recipe }
}

// The same, in microliters.
pub fn Ink.dyes(self, is_broad: Bool = false) -> Mix {
  grains = @spot(is_broad: is_broad)
  Mix.by(dye => grains.amount(dye) * grain_size)
}

// Ink in the pot is far stronger than anything that's soaked out of paper.
const pot_strength = 2.1

// A pot is as dark as its dyes make it. It's as brown as they're yellow, and black if they're not.
pub fn Ink.color(self) -> Color {
  dyed = (Density.of_solution(@recipe, @recipe.total()) * pot_strength).color()
  (lightness, _, yellowness) = dyed.to_oklab()
  warmth = max(yellowness, 0.0) * 0.85
  colors.oklab(lightness, warmth / 2.0, warmth)
}

// The ink that arrives in this turn of an endless stream. They come in rounds that hold each ink
// once, so no dye is ever far away.
pub fn ink_in_stream(seed: u32, turn: Size) -> Ink {
  var round = Ink.all.map(ink => ink)
  var shuffler = random.stream(seed, turn / round.size)
  shuffler.shuffle(edit round)
  round[turn % round.size]
}

// `pace` is how fast the solvent climbs, in nanometers a millisecond.
pub table Solvent | label: Str | pace: Int {
  water           | "Water"    | 3200
  spirit          | "Spirit"   | 4400
}

pub Solvent is Json

// How far the dye climbs while the solvent climbs 100.
pub fn Solvent.carries(self, dye: Dye) -> Int {
  match self {
    :water => dye.speed_in_water
    :spirit => dye.speed_in_spirit
  }
}
