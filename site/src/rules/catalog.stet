// The colors that customers ask for, in the order that they come to the door.
import ./dye { Mix }

// A color is defined by a recipe, in parts of dye and parts of water, so each one can be made. Any
// other blend that looks the same is as good.
pub table Shade | label: Str    | milliliters: Int | price: Int | water: Int | dyes: Mix {
  kingfisher    | "Kingfisher"  | 4                | 8          | 0          | Mix { blue: 1 }
  buttercup     | "Buttercup"   | 4                | 8          | 0          | Mix { yellow: 1 }
  raspberry     | "Raspberry"   | 4                | 8          | 0          | Mix { crimson: 1 }
  meadow        | "Meadow"      | 7                | 12         | 0          | Mix { yellow: 1, blue: 1 }
  marigold      | "Marigold"    | 5                | 12         | 0          | Mix { orange: 1 }
  rose          | "Rose"        | 9                | 12         | 2          | Mix { crimson: 1 }
  iris          | "Iris"        | 4                | 12         | 0          | Mix { violet: 1 }
  sky           | "June sky"    | 12               | 12         | 2          | Mix { blue: 1 }
  jade          | "Jade"        | 6                | 16         | 0          | Mix { green: 1 }
  vermilion     | "Vermilion"   | 9                | 16         | 0          | Mix { orange: 1, crimson: 1 }
  lime          | "Lime"        | 7                | 16         | 0          | Mix { yellow: 3, green: 1 }
  lavender      | "Lavender"    | 12               | 16         | 2          | Mix { violet: 1 }
  lagoon        | "Lagoon"      | 11               | 20         | 0          | Mix { blue: 1, green: 1 }
  apricot       | "Apricot"     | 14               | 20         | 3          | Mix { orange: 2, yellow: 1 }
  plum          | "Plum"        | 10               | 20         | 0          | Mix { crimson: 2, violet: 2, soot: 1 }
  ultramarine   | "Ultramarine" | 14               | 24         | 0          | Mix { blue: 1, violet: 1 }
  mint          | "Mint"        | 20               | 20         | 3          | Mix { green: 1 }
  olive         | "Olive"       | 10               | 24         | 0          | Mix { yellow: 6, green: 1, soot: 2 }
  coral         | "Coral"       | 18               | 24         | 1          | Mix { crimson: 1, yellow: 1 }
  garnet        | "Garnet"      | 12               | 28         | 0          | Mix { crimson: 4, orange: 1, soot: 2 }
  honey         | "Honey"       | 15               | 28         | 1          | Mix { yellow: 5, orange: 3, soot: 1 }
  peacock       | "Peacock"     | 14               | 32         | 0          | Mix { blue: 3, green: 2, soot: 2 }
  dusk          | "Dusk"        | 20               | 32         | 5          | Mix { violet: 2, blue: 1, crimson: 1, soot: 1 }
  black         | "True black"  | 8                | 40         | 0          | Mix { soot: 1 }
}

// Who wants each shade, and what they say about it.
pub table request_for(shade: Shade) -> (Str, Str) {
  :kingfisher  => ("The bird painter", "It only sat still for a second.")
  :buttercup   => ("The schoolteacher", "Thirty children, and each one draws a sun.")
  :raspberry   => ("The jam maker", "The labels should look like the jam.")
  :meadow      => ("The mapmaker", "There's a great deal of countryside.")
  :marigold    => ("The seed merchant", "A bright packet sells a dull seed.")
  :rose        => ("A shy clerk", "It's for a letter. Don't ask to whom.")
  :iris        => ("The bishop", "For signing things, impressively.")
  :sky         => ("The kite maker", "For a kite that nobody can see.")
  :jade        => ("The tea importer", "Our crates have always been this green.")
  :vermilion   => ("The accountant", "It has been a very bad year.")
  :lime        => ("The confectioner", "Sour enough to see from the street.")
  :lavender    => ("The soap boiler", "It should look the way it smells.")
  :lagoon      => ("A retired captain", "I saw it once, and I'm forgetting it.")
  :apricot     => ("The milliner", "Everyone will be wearing it by spring.")
  :plum        => ("The bookbinder", "For the endpapers of a long, sad novel.")
  :ultramarine => ("The chapel painter", "The ceiling is larger than I was told.")
  :mint        => ("The apothecary", "People trust a pale green pill.")
  :olive       => ("The gamekeeper", "I'd rather not be noticed.")
  :coral       => ("The puppeteer", "Forty small pairs of cheeks.")
  :garnet      => ("The wine merchant", "To hide the stains in my ledger.")
  :honey       => ("The beekeeper", "The bees will know if it's wrong.")
  :peacock     => ("The opera singer", "Something modest, for autographs.")
  :dusk        => ("The lamplighter", "The minute before I start my round.")
  :black       => ("The ink maker", "I seem to have sent you all of mine.")
}
