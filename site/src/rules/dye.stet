// The dyes that inks are made of, and amounts of them.
import colors { Color }
import json { Json }

// An amount of dye or water, in microliters. Whole numbers let the accounts balance exactly.
pub type Amount = Int where it >= 0

pub const milliliter = 1000

// A dye's speeds say how far it climbs while the solvent climbs 100. Each solvent leaves some pairs
// of dyes traveling together that the other one parts, which is what makes the choice matter.
pub table Dye | label: Str | color: Color             | speed_in_water: Int | speed_in_spirit: Int {
  yellow      | "Yellow"   | colors.rgb(250, 208, 22) | 59                  | 52
  orange      | "Orange"   | colors.rgb(246, 124, 24) | 40                  | 57
  crimson     | "Crimson"  | colors.rgb(222, 26, 98)  | 33                  | 80
  violet      | "Violet"   | colors.rgb(116, 48, 190) | 15                  | 88
  blue        | "Blue"     | colors.rgb(18, 140, 222) | 88                  | 26
  green       | "Green"    | colors.rgb(20, 166, 112) | 66                  | 32
  soot        | "Soot"     | colors.rgb(52, 46, 44)   | 1                   | 2
}

pub Dye is Json

// So much of each dye.
pub data Mix {
  yellow: Amount = 0,
  orange: Amount = 0,
  crimson: Amount = 0,
  violet: Amount = 0,
  blue: Amount = 0,
  green: Amount = 0,
  soot: Amount = 0,
}

pub Mix is Json

pub fn Mix.by(amount_of: pure fn(Dye) -> Amount) -> Mix {
  Mix {
    yellow: amount_of(:yellow),
    orange: amount_of(:orange),
    crimson: amount_of(:crimson),
    violet: amount_of(:violet),
    blue: amount_of(:blue),
    green: amount_of(:green),
    soot: amount_of(:soot),
  }
}

// Every account is kept by this, so it mustn't read one dye for another.
pub fn Mix.amount(self, dye: Dye) -> Amount {
  claim result == [@yellow, @orange, @crimson, @violet, @blue, @green, @soot][Int(dye)]

  match dye {
    :yellow => @yellow
    :orange => @orange
    :crimson => @crimson
    :violet => @violet
    :blue => @blue
    :green => @green
    :soot => @soot
  }
}

pub fn Mix.total(self) -> Amount {
  claim result == Dye.all.sum(dye => @amount(dye))

  @yellow + @orange + @crimson + @violet + @blue + @green + @soot
}

pub fn Mix.plus(self, other: Mix) -> Mix {
  claim every dye: Dye { result.amount(dye) == @amount(dye) + other.amount(dye) }

  Mix.by(dye => @amount(dye) + other.amount(dye))
}

pub fn Mix.minus(self, part: Mix) -> Mix {
  require every dye in Dye.all { part.amount(dye) <= @amount(dye) }
  claim every dye: Dye { result.amount(dye) == @amount(dye) - part.amount(dye) }

  Mix.by(dye => @amount(dye) - part.amount(dye))
}

pub fn Mix.with_amount(self, dye: Dye, amount: Amount) -> Mix {
  Mix.by(other => if other == dye { amount } else { @amount(other) })
}

// The dyes that are present, with the most plentiful first.
pub fn Mix.dyes(self) -> List<Dye> {
  Dye.all.filter(dye => @amount(dye) > 0).sorted_by(dye => -@amount(dye))
}

// A dye's share of the mix. It's rounded down, so that only a pure dye is called 100%.
pub fn Mix.percent(self, dye: Dye) -> Int {
  if @total() == 0 { 0 } else { @amount(dye) * 100 / @total() }
}

// It's rounded down, so a bottle that's short of an order never seems to be enough.
pub fn in_milliliters(amount: Int) -> Text {
  "{amount / milliliter}.{amount % milliliter / 100} ml"
}
