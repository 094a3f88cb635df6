// The accounts, which say where each dye has gone.
import fields
import ./dye { Dye }
import ./strip { amount_in }
import ./workshop { Workshop, delivered, in_bottles, in_cuttings, on_strips }

pub data Account {
  dye: Text,
  spotted: Int,
  strips: Int,
  cuttings: Int,
  bottles: Int,
  delivered: Int,
  waste: Int,
}

pub Account is fields.Fields

pub fn account_for(shop: Workshop, dye: Dye) -> Account {
  claim result.spotted
    == result.strips + result.cuttings + result.bottles + result.delivered + result.waste

  // Each figure is in its own column.
  claim result.spotted == shop.spotted.amount(dye) and result.waste == shop.waste.amount(dye)
  claim result.strips == on_strips(shop.jars, dye)
    and result.cuttings == in_cuttings(shop.tray, dye)
  claim result.bottles == in_bottles(shop.bottles, dye)
  claim result.delivered == delivered(shop.book, dye)

  Account {
    dye: dye.label,
    spotted: shop.spotted.amount(dye),
    strips: shop.jars.sum(jar => if jar is some(strip) { amount_in(strip.grains, dye) } else { 0 }),
    cuttings: shop.tray.sum(slot => if slot is some(cutting) {
      amount_in(cutting.grains, dye)
    } else {
      0
    }),
    bottles: shop.bottles.sum(bottle => bottle.dyes.amount(dye)),
    delivered: shop.book.sum(swatch => swatch.bottle.dyes.amount(dye)),
    waste: shop.waste.amount(dye),
  }
}
