// The steps that page tests share.
import json
import test_tabs { BrowserTab, css, open_blank_tab, role }
import ./rules/apprentice
import ./rules/order { Order }
import ./rules/strip { Span }
import ./rules/upgrade { Upgrade }
import ./rules/workshop { Workshop }

// Opens the page on a saved game. Few frames are drawn, so that waiting is cheap.
pub fn resume(workshop: Workshop, has_touch_screen: Bool = false) -> BrowserTab {
  tab = open_blank_tab()
  if has_touch_screen { tab.add_touch_screen() }
  tab.store(:local, "workshop", json.encode(workshop))
  tab.visit("/")
  tab.set_frame_rate(4)
  tab
}

// A new workshop whose two strips have ripened, and are waiting to be cut.
pub fn ripe_workshop() -> Workshop {
  var workshop = Workshop.opening(7)
  while workshop.is_developing() { workshop.pass_time(100) }
  workshop
}

pub fn ripe_game() -> BrowserTab { resume(ripe_workshop()) }

pub fn scissors(jar: Int) -> Text { "Scissors on strip {jar}" }

pub fn point_at_mark(tab: BrowserTab, jar: Int, mark: Int) {
  box = tab.bounding_box(scissors(jar))
  tab.point_at(scissors(jar), box.width / 2.0, box.height * (1.0 - F64(mark) / 100.0))
}

pub fn cut(tab: BrowserTab, jar: Int, from: Int, to: Int) {
  point_at_mark(tab, jar, from)
  tab.pointer_down()
  point_at_mark(tab, jar, to)
  tab.pointer_up()
}

// Scrolls until the top of the element is this far down the window, or as near as it can be.
pub fn scroll_until(tab: BrowserTab, target: Str, y: F64) {
  tab.hover(target)
  tab.scroll_by(target, 0.0, tab.bounding_box(target).y - y)
}

pub fn cuttings(tab: BrowserTab) -> List<Text> { tab.texts(css(".cutting")) }

pub fn tag(tab: BrowserTab, jar: Int) -> List<Text> {
  tab.texts(css(".station:nth-child({jar}) .tag > *"))
}

pub fn ledger(tab: BrowserTab) -> List<Text> {
  tab.click(css(".book-button"))
  tab.click(role(:tab, "Ledger"))
  rows = tab.texts(css("tbody tr"))
  tab.click("Close")
  rows
}

// Soaks the cutting in this slot of the tray, counting from 1.
pub fn soak(tab: BrowserTab, slot: Int) { tab.click(css("li:nth-child({slot}) .cutting")) }

// A new game with 6.5 ml of blue, 5.5 ml of yellow and 6 ml of crimson in the tray, in that order.
pub fn game_with_cuttings() -> BrowserTab {
  var workshop = ripe_workshop()
  for (low, high) in [(69, 100), (49, 69), (30, 49)] { _ = workshop.cut(0, Span { low, high }) }
  resume(workshop)
}

// A saved game in which the first strip's blue has been sold, so the ink will no longer wait.
pub fn paused_game() -> BrowserTab { resume(after_first_sale()) }

pub fn after_first_sale() -> Workshop {
  var workshop = ripe_workshop()
  workshop.soak(workshop.cut(0, Span { low: 69, high: 100 }), 0)
  _ = workshop.deliver(Order { number: 0 }, 0)
  workshop
}

// The game that a reload would bring back.
pub fn saved_in(tab: BrowserTab) -> Workshop {
  json.decode<Workshop>(tab.stored(:local, "workshop") else panic("nothing has been saved"))
}

// A game that's well along, with every upgrade, strips at each stage and something in the bottles.
pub fn busy_workshop() -> Workshop {
  var workshop = apprentice.after_orders(15)
  for upgrade in Upgrade.all { workshop.buy(upgrade) }
  for jar in 0..5 { workshop.discard_strip(jar) }
  for jar in 0..4 {
    workshop.hang(jar, jar, if jar % 2 == 0 { :water } else { :spirit })
    for _ in 0..70 { workshop.pass_time(100) }
  }

  for (jar, low, high) in [(0, 70, 100), (0, 45, 70), (1, 60, 100), (1, 10, 20)] {
    _ = workshop.cut(jar, Span { low, high })
  }

  workshop.soak(0, 0)
  workshop.soak(2, 1)
  workshop
}

// A game in which each kind of button can be pressed.
pub fn ready_for_every_move() -> Workshop {
  var workshop = apprentice.after_orders(15)
  apprentice.blend(edit workshop, workshop.orders[0])
  workshop.hang(2, 0, :water)
  for low in [10, 14] { _ = workshop.cut(2, Span { low, high: low + 4 }) }
  workshop.discard_strip(2)
  workshop
}

// The label of every button that can be pressed. The screen writes one as [Label], as [Label, on],
// or as [Label: Its text] if those differ.
pub fn buttons(tab: BrowserTab) -> List<Text> {
  var labels = List<Text>()
  for part in tab.screen().split('[') {
    (written, some(_)) = part.cut(']') else continue
    if written.ends_with(", disabled") { continue }
    label = written.strip_suffix(", on") else written
    labels.push(if tab.count(role(:button, label)) == 1 { label } else { label.cut_last(':').0 })
  }

  labels
}
