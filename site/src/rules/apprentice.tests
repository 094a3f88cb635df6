// An apprentice who fills orders by making only the moves that a player can make.
import ./bottle { dropper_size }
import ./dye { Dye }
import ./ink { Ink, Solvent }
import ./order { Order }
import ./strip { Span, Strip, millimeter }
import ./workshop { Workshop, pot_count }

// Which ink and solvent leave each dye well clear of the others.
table source_of(dye: Dye) -> (Ink, Solvent) {
  :yellow or :crimson or :blue => (Ink.lamp_black, Solvent.water)
  :orange                      => (Ink.walnut, Solvent.spirit)
  :violet or :green            => (Ink.raven, Solvent.water)
  :soot                        => (Ink.sepia, Solvent.spirit)
}

// Blends the order's recipe in the first bottle, by dropperfuls from the second.
pub fn blend(edit workshop: Workshop, order: Order) {
  shade = order.shade()
  parts = shade.dyes.total() + shade.water
  for dye in shade.dyes.dyes() {
    for _ in 0..(order.quantity() * shade.dyes.amount(dye)).ceil_div(parts * dropper_size) {
      if workshop.bottles[1].volume() < dropper_size { harvest(edit workshop, dye) }
      workshop.pour(1, 0, dropper_size)
    }

    workshop.rinse(1)
  }

  workshop.set_water(
    0,
    (workshop.bottles[0].volume() * shade.water).ceil_div(shade.dyes.total() * 100) * 100,
  )
}

fn harvest(edit workshop: Workshop, dye: Dye) {
  (ink, solvent) = source_of(dye)
  workshop.discard_strip(0)
  for turn in 0..100 {
    if workshop.shelf.has(ink) { break }
    workshop.hang(0, turn % pot_count, :water)
    workshop.discard_strip(0)
  }

  workshop.hang(0, workshop.shelf.find(ink) else panic("the ink never came"), solvent)
  while not strip_in(workshop).is_ripe() { workshop.pass_time(250) }
  marks = strip_in(workshop).grains
    .filter(grain => grain.dye == dye)
    .map(grain => grain.height / millimeter)
    .sorted()
  workshop.soak(workshop.cut(0, Span { low: marks[0], high: marks[marks.size - 1] + 1 }), 1)
}

fn strip_in(workshop: Workshop) -> Strip { workshop.jars[0] else panic("nothing was hung") }

// A workshop in which the first so many orders have been delivered.
pub fn after_orders(count: Int) -> Workshop {
  var workshop = Workshop.opening(7)
  for number in 0..count {
    blend(edit workshop, Order { number })
    _ = workshop.deliver(Order { number }, 0)
  }

  workshop
}
