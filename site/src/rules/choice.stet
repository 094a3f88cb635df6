// Which bottle is in use, and which ink an empty jar would be given. None of it is saved.
import ./dye { Mix }
import ./ink { Ink, Solvent }
import ./workshop { BottleNumber, PotNumber, Workshop, letter_of }

// What would be spotted: the ink in a pot, or the dyes in a bottle.
pub type ChosenInk = pot(PotNumber, Ink) | bottle(BottleNumber, Mix)

pub fn ChosenInk.label(self) -> Text {
  match self {
    :pot(_, ink) => ink.label
    :bottle(number, _) => "bottle {letter_of(number)}"
  }
}

pub fn ChosenInk.dyes(self) -> Mix {
  match self {
    :pot(_, ink) => ink.dyes()
    :bottle(_, dyes) => dyes
  }
}

// Whether the player knows how it would part. A bottle's dyes are known, so it needs no trial.
pub fn ChosenInk.is_known_in(self, solvent: Solvent, trials: [(Ink, Solvent)]) -> Bool {
  match self {
    :pot(_, ink) => trials.has((ink, solvent))
    :bottle(_, _) => true
  }
}

// The pot is remembered while the bottle in use is the ink, since the choice goes back to it.
pub type Choice {
  pot: PotNumber = 0,
  pub readonly bottle: BottleNumber = 0,
  is_bottle_the_ink: Bool = false,
}

pub fn Choice.new() -> Choice { Choice {} }

pub fn Choice.ink(self, workshop: Workshop) -> ChosenInk {
  if @is_bottle_the_ink {
    :bottle(@bottle, workshop.bottles[@bottle].dyes)
  } else {
    :pot(@pot, workshop.shelf[@pot])
  }
}

pub fn Choice.pick_pot(edit self, pot: PotNumber) { self = Choice { pot, bottle: @bottle } }

pub fn Choice.pick_bottle(edit self, bottle: BottleNumber) {
  if bottle != @bottle { self = Choice { pot: @pot, bottle } }
}

pub fn Choice.pick_bottle_as_ink(edit self) { @is_bottle_the_ink = true }

// A bottle stops being the ink once it has no dye, and filling it again doesn't bring that back.
pub fn Choice.keep_up_with(edit self, workshop: Workshop) {
  if workshop.bottles[@bottle].dyes.total() == 0 { @pick_pot(@pot) }
}
