// What page tests share: opening a game, making moves in it, and reading the page back. The games
// themselves are in rules/games.tests.
import json
import test_tabs { BrowserTab, css, open_blank_tab, role }
import ./rules/games
import ./rules/workshop { Workshop }

// Opening a game

// Opens the page on this save, which needn't be a sound one. Few frames are drawn, so that waiting
// is cheap.
pub fn open_save(text: Str, has_touch_screen: Bool = false) -> BrowserTab {
  tab = open_blank_tab()
  if has_touch_screen { tab.add_touch_screen() }
  tab.store(:local, "workshop", text)
  tab.visit("/")
  tab.set_frame_rate(4)
  tab
}

pub fn resume(workshop: Workshop, has_touch_screen: Bool = false) -> BrowserTab {
  open_save(json.encode(workshop), has_touch_screen: has_touch_screen)
}

pub fn ripe_game() -> BrowserTab { resume(games.ripe_workshop()) }

pub fn game_with_cuttings() -> BrowserTab { resume(games.with_cuttings()) }

// The page opens this one paused, as it does any game after its first sale with ink in mid-climb.
pub fn paused_game() -> BrowserTab { resume(games.after_first_sale()) }

// Making moves

pub fn scissors(jar: Int) -> Text { "Scissors on strip {jar}" }

pub fn point_at_mark(tab: BrowserTab, jar: Int, mark: Int) {
  box = tab.bounding_box(scissors(jar))
  tab.point_at(scissors(jar), box.width / 2.0, box.height * (1.0 - F64(mark) / 100.0))
}

pub fn cut(tab: BrowserTab, jar: Int, from: Int, to: Int) {
  point_at_mark(tab, jar, from)
  tab.pointer_down()
  point_at_mark(tab, jar, to)
  tab.pointer_up()
}

// Soaks the cutting in this slot of the tray, counting from 1.
pub fn soak(tab: BrowserTab, slot: Int) { tab.click(css("li:nth-child({slot}) .cutting")) }

// Scrolls until the top of the element is this far down the window, or as near as it can be.
pub fn scroll_until(tab: BrowserTab, target: Str, y: F64) {
  tab.hover(target)
  tab.scroll_by(target, 0.0, tab.bounding_box(target).y - y)
}

// Reading the page back

// The ink in this jar, and then how it's getting on.
pub fn tag(tab: BrowserTab, jar: Int) -> List<Text> {
  tab.texts(css(".station:nth-child({jar}) .tag > *"))
}

// How each strip is getting on.
pub fn statuses(tab: BrowserTab) -> List<Text> { tab.texts(css(".tag small")) }

pub fn cuttings(tab: BrowserTab) -> List<Text> { tab.texts(css(".cutting")) }

// The letter and volume of the bottle in use, then its dyes, and then its water.
pub fn bottle_label(tab: BrowserTab) -> List<Text> {
  tab.texts(css(".label h3, .contents, .label .water"))
}

// The ledger's headings, and then its rows. The book is closed again afterwards.
fn ledger_page(tab: BrowserTab) -> (List<Text>, List<Text>) {
  tab.click(css(".book-button"))
  tab.click(role(:tab, "Ledger"))
  page = (tab.texts(css("thead th")), tab.texts(css("tbody tr")))
  tab.click("Close")
  page
}

pub fn ledger_headings(tab: BrowserTab) -> List<Text> { ledger_page(tab).0 }
pub fn ledger(tab: BrowserTab) -> List<Text> { ledger_page(tab).1 }

// Whether all of the element is in a window of this size.
pub fn is_in_view(tab: BrowserTab, target: Str, width: Int, height: Int) -> Bool {
  box = tab.bounding_box(target)
  box.x >= 0.0
    and box.x + box.width <= F64(width)
    and box.y >= 0.0
    and box.y + box.height <= F64(height)
}

// The game that a reload would bring back.
pub fn saved_in(tab: BrowserTab) -> Workshop {
  json.decode<Workshop>(tab.stored(:local, "workshop") else panic("nothing has been saved"))
}

// The label of every button that can be pressed. The screen writes one as [Label], as [Label, on],
// or as [Label: Its text] if those differ.
pub fn buttons(tab: BrowserTab) -> List<Text> {
  var labels = List<Text>()
  for part in tab.screen().split('[') {
    (written, some(_)) = part.cut(']') else continue
    if written.ends_with(", disabled") { continue }
    label = written.strip_suffix(", on") else written
    labels.push(if tab.count(role(:button, label)) == 1 { label } else { label.cut_last(':').0 })
  }

  labels
}
