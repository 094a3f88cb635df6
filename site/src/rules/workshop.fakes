// Ways for a test to set a workshop up that no player has. They're here since they need its private
// fields. The games that tests share are in games.tests.

// Gives a workshop that has sold nothing these coins, as if one order had paid them all.
pub fn conjure_coins(edit workshop: Workshop, coins: Amount) {
  takings = [Swatch { order: Order { number: 3 }, bottle: Bottle {}, paid: coins }]
  workshop = Workshop { ..workshop, next_order: 4, book: takings, coins }
}

// The same, and fills every earlier order but the ones that are to be open.
pub fn conjure_career(edit workshop: Workshop, take open: List<Order>, coins: Amount) {
  next_order = open[open.size - 1].number + 1
  var book = List<Swatch>()
  for number in 0..next_order {
    (order, paid) = (Order { number }, if book.is_empty() { coins } else { 0 })
    if not open.has(order) { book.push(Swatch { order, bottle: Bottle {}, paid }) }
  }

  workshop = Workshop { ..workshop, orders: open, next_order, book, coins }
}

// Fills an empty bottle, as if its dye had been spotted, cut and soaked.
pub fn conjure_bottle(edit workshop: Workshop, number: BottleNumber, bottle: Bottle) {
  var bottles = copy workshop.bottles
  bottles[number] = bottle
  workshop = Workshop { ..workshop, bottles, spotted: workshop.spotted.plus(bottle.dyes) }
}
