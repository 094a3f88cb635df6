// The games that tests share as places to start from. A page test opens one with `player.resume`.
import ./apprentice
import ./bottle { Bottle }
import ./dye { Amount, Mix }
import ./order { Order }
import ./strip { Span }
import ./upgrade { Upgrade }
import ./workshop { Workshop, conjure_bottle, conjure_career, conjure_coins }

// A new workshop whose two strips have ripened, and are waiting to be cut. On the first, crimson is
// at 34 to 44 mm, yellow at 51 to 66 and blue at 71 to 89.
pub fn ripe_workshop() -> Workshop {
  var workshop = Workshop.opening(7)
  while workshop.is_developing() { workshop.pass_time(100) }
  workshop
}

// The tray has 6.5 ml of blue, 5.5 ml of yellow and 6 ml of crimson, in that order.
pub fn with_cuttings() -> Workshop {
  var workshop = ripe_workshop()
  for (low, high) in [(69, 100), (49, 69), (30, 49)] { _ = workshop.cut(0, Span { low, high }) }
  workshop
}

// The first strip's blue has been sold, so the ink will no longer wait.
pub fn after_first_sale() -> Workshop {
  var workshop = ripe_workshop()
  workshop.soak(workshop.cut(0, Span { low: 69, high: 100 }), 0)
  _ = workshop.deliver(Order { number: 0 }, 0)
  workshop
}

// A game that's well along, with every upgrade, strips at each stage and something in the bottles.
pub fn busy_workshop() -> Workshop {
  var workshop = apprentice.after_orders(15)
  for upgrade in Upgrade.all { workshop.buy(upgrade) }
  for jar in 0..5 { workshop.discard_strip(jar) }
  for jar in 0..4 {
    workshop.hang(jar, jar, if jar % 2 == 0 { :water } else { :spirit })
    for _ in 0..70 { workshop.pass_time(100) }
  }

  for (jar, low, high) in [(0, 70, 100), (0, 45, 70), (1, 60, 100), (1, 10, 20)] {
    _ = workshop.cut(jar, Span { low, high })
  }

  workshop.soak(0, 0)
  workshop.soak(2, 1)
  workshop
}

// A game in which each kind of button can be pressed.
pub fn ready_for_every_move() -> Workshop {
  var workshop = apprentice.after_orders(15)
  apprentice.blend(edit workshop, workshop.orders[0])
  workshop.hang(2, 0, :water)
  for low in [10, 14] { _ = workshop.cut(2, Span { low, high: low + 4 }) }
  workshop.discard_strip(2)
  workshop
}

// A new workshop with empty jars, whose first bottle is this one.
pub fn with_bottle(bottle: Bottle) -> Workshop {
  var workshop = Workshop(1)
  conjure_bottle(edit workshop, 0, bottle)
  workshop
}

// The bottle has 15 ml each of blue and crimson.
pub fn with_broad_nib_and_full_bottle() -> Workshop {
  var workshop = with_bottle(Bottle { dyes: Mix { blue: 15_000, crimson: 15_000 } })
  conjure_coins(edit workshop, 140)
  for upgrade in [Upgrade.fourth_jar, :broad_nib] { workshop.buy(upgrade) }
  workshop
}

// The first so many upgrades have been bought, and every jar is empty. The three orders are the
// ones that take the most room to write.
pub fn with_upgrades(count: Int, coins: Amount) -> Workshop {
  bought = Upgrade.all[..count]
  orders: List<Order> = [Order { number: 24 }, Order { number: 33 }, Order { number: 39 }]
  var workshop = Workshop.opening(7)
  conjure_career(edit workshop, orders, coins + bought.sum(upgrade => upgrade.price))
  for upgrade in bought { workshop.buy(upgrade) }
  for jar in 0..2 { workshop.discard_strip(jar) }
  workshop
}

// Every jar has been bought, and has a second run with some of each dye.
pub fn with_five_muddy_strips() -> Workshop {
  var workshop = Workshop(1)
  conjure_coins(edit workshop, 280)
  for upgrade in Upgrade.all { workshop.buy(upgrade) }
  for jar in 0..5 {
    dyes = Mix.by(dye => if dye == :soot { 29_994 } else { 1 })
    conjure_bottle(edit workshop, 0, Bottle { dyes })
    workshop.part_again(jar, 0, if jar % 2 == 0 { :water } else { :spirit })
  }

  workshop
}

// The rest are saves that earlier versions wrote.

// This is from before the game claimed that no order is skipped. Orders 4, 6 and 7 are open.
pub const earlier_save: Str = embed "golden/earlier-save.json"

// This is from when every grain was the same size, and every strip came from a pot.
pub const before_second_runs: Str = embed "golden/before-second-runs.json"

// This is from before the game remembered what was thrown away.
pub const before_put_back: Str = embed "golden/before-put-back.json"

// This is from the first version that could put things back.
pub const with_put_back: Str = embed "golden/with-put-back.json"
