// The accounts, which say where each dye has gone.
import fields
import ./dye { Dye }
import ./strip { amount_in }
import ./workshop { Workshop }

pub data Account {
  dye: Text,
  spotted: Int,
  strips: Int,
  cuttings: Int,
  bottles: Int,
  delivered: Int,
  waste: Int,
}

pub Account is fields.Fields

pub fn account_for(shop: Workshop, dye: Dye) -> Account {
  claim result.spotted
    == result.strips + result.cuttings + result.bottles + result.delivered + result.waste

  Account {
    dye: dye.label,
    spotted: shop.spotted.amount(dye),
    strips: shop.jars.sum(jar => if jar is some(strip) { amount_in(strip.grains, dye) } else { 0 }),
    cuttings: shop.tray.sum(slot => if slot is some(cutting) {
      amount_in(cutting.grains, dye)
    } else {
      0
    }),
    bottles: shop.bottles.sum(bottle => bottle.dyes.amount(dye)),
    delivered: shop.book.sum(swatch => swatch.bottle.dyes.amount(dye)),
    waste: shop.waste.amount(dye),
  }
}
