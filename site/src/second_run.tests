import test_tabs { BrowserTab, becomes_true, css, open_tab, role, wait }
import ./player { cut, cuttings, ledger, resume, ripe_game, saved_in, scroll_until, soak, tag }
import ./rules/bottle { Bottle }
import ./rules/dye { Mix }
import ./rules/games
import ./rules/strip { Span }

with test_tabs

const from_pot = "Spot Lamp black and stand it in…"
const from_bottle = "Spot bottle A and stand it in…"

fn offers(tab: BrowserTab) -> List<Text> { tab.texts(css(".forecast p")) }

fn ripen(tab: BrowserTab, jar: Int) {
  expect becomes_true(40s, () => tag(tab, jar)[1] == "waiting for you")
}

// A new game with 6.5 ml of blue and 5.5 ml of yellow in bottle A.
fn game_with_blend() -> BrowserTab {
  tab = ripe_game()
  cut(tab, 1, 49, 100)
  soak(tab, 1)
  tab
}

test "a watered blend is parted again, and its blue is sold" {
  set_time_limit(120s)
  tab = game_with_blend()
  tab.type("Water", "6000")
  shelf = tab.texts(css(".pot"))
  tab.click("Part again")
  expect offers(tab) == [from_bottle] and tab.texts(css(".label h3")) == ["A · 18.0 ml"]
  expect tab.count(css(".pot[aria-pressed=true]")) == 0
  tab.click("Water in jar 3")
  expect tab.texts(css(".label h3")) == ["A · 0.0 ml"] and tab.texts(css(".pot")) == shelf
  expect tab.count(css(".pot[aria-pressed=true]")) == 1
  rows = ledger(tab)
  expect rows[0] == "Yellow 5.5 5.5 0.0 0.0 0.0 0.0" and rows[4] == "Blue 10.0 10.0 0.0 0.0 0.0 0.0"
  expect tag(tab, 3) == ["Second run in water", "climbing"]
  ripen(tab, 3)
  cut(tab, 3, 68, 100)
  expect tab.is_visible("Soak cutting 1: 6.5 ml, 100% blue")
  soak(tab, 1)
  tab.click("Deliver Kingfisher")
  expect tab.texts(css(".purse")) == ["12 coins"]
}

test "Midnight's crimson comes out pure after one solvent and then the other" {
  set_time_limit(120s)
  tab = ripe_game()
  tab.click("Pot 3: Midnight, not tried yet")
  tab.click("Water in jar 3")
  ripen(tab, 3)
  cut(tab, 3, 31, 55)
  soak(tab, 1)
  expect saved_in(tab).bottles[0].dyes == Mix { orange: 4500, crimson: 1500 }
  tab.click("Part again")
  expect tab.is_visible("Throw away a strip to free a jar.")
  tab.click("Throw away the strip in jar 3")
  expect offers(tab) == [from_bottle]
  expect tab.is_visible(role(:img, "bottle A in water: orange above crimson"))
  expect tab.is_visible(role(:img, "bottle A in spirit: crimson above orange"))
  trials = saved_in(tab).trials
  tab.click("Spirit in jar 3")
  ripen(tab, 3)
  cut(tab, 3, 66, 100)
  cut(tab, 3, 45, 66)
  expect tab.is_visible("Soak cutting 1: 1.5 ml, 100% crimson")
  expect tab.is_visible("Soak cutting 2: 4.5 ml, 100% orange")
  expect saved_in(tab).trials == trials and not trials.has((:midnight, :spirit))
}

test "one drip is parted to the microliter" {
  set_time_limit(120s)
  tab = game_with_blend()
  for label in ["Bottle B", "Drip A into B", "Part again"] { tab.click(label) }
  expect offers(tab) == ["Spot bottle B and stand it in…"]
  tab.click("Water in jar 3")
  ripen(tab, 3)
  cut(tab, 3, 68, 100)
  cut(tab, 3, 45, 68)
  rows = ledger(tab)
  expect rows[0] == "Yellow 5.5 0.0 0.229 5.271 0.0 0.0"
  expect rows[4] == "Blue 10.0 3.5 0.271 6.229 0.0 0.0"
  expect rows.all(row => row.ends_with(" 0.0")) and tag(tab, 3)[1] == "no color left"
  tab.click("Bottle A")
  expect tab.texts(css(".label h3")) == ["A · 11.5 ml"]
}

test "a full bottle goes onto one strip, whose dye is only waste once it's thrown away" {
  set_time_limit(120s)
  tab = resume(games.with_broad_nib_and_full_bottle())
  for label in ["Part again", "Water in jar 1"] { tab.click(label) }
  expect ledger(tab)[4] == "Blue 15.0 15.0 0.0 0.0 0.0 0.0"
  for key in ["home", "enter", "end"] { tab.press_in(player.scissors(1), key) }
  expect tab.texts(css(".loupe strong, .purse")) == ["10 coins", "30.0 ml"]
  tab.click("Throw away the strip in jar 1")
  rows = ledger(tab)
  expect rows[2] == "Crimson 15.0 0.0 0.0 0.0 0.0 15.0"
  expect rows[4] == "Blue 15.0 0.0 0.0 0.0 0.0 15.0"
}

test "a bottle with no dye can't be parted" {
  tab = ripe_game()
  expect tab.is_disabled("Part again")
  tab.type("Water", "5000")
  expect tab.is_disabled("Part again")
}

test "each way of leaving the bottle gives the choice back to the pot, for good" {
  set_time_limit(240s)
  tab = player.game_with_cuttings()
  soak(tab, 1)
  tab.click("Part again")
  expect offers(tab) == [from_bottle]
  match each("rinse", "deliver", "spot", "pot", "bottle", "key", "reload", "other tab") {
    "rinse" => tab.click("Rinse out bottle A")
    "deliver" => tab.click("Deliver Kingfisher")
    "spot" => for label in ["Water in jar 3", "Throw away the strip in jar 3"] { tab.click(label) }
    "pot" => tab.click(css(".pot:first-child"))
    "bottle" => tab.click("Bottle B")
    "key" => tab.press("c")
    "reload" => tab.reload()
    else => open_tab("/").click("Rinse out bottle A")
  }

  wait(1s)
  expect offers(tab) == [from_pot]
  tab.click("Bottle A")
  soak(tab, 2)
  expect offers(tab) == [from_pot]
  tab.click("Spirit in jar 3")
  expect tag(tab, 3)[0] == "Lamp black in spirit"
}

test "starting over gives the choice back to the pot" {
  tab = game_with_blend()
  for label in ["Part again", "How to play", "Start a new workshop…", "Start over"] {
    tab.click(label)
  }

  expect offers(tab) == [from_pot]
}

test "a chosen bottle can still be changed, and is previewed and spotted as it is by then" {
  set_time_limit(120s)
  tab = player.game_with_cuttings()
  soak(tab, 1)
  tab.click("Throw away the strip in jar 2")
  for label in ["Part again", "Bottle A", "Part again", "Bottle A"] { tab.click(label) }
  expect not tab.is_visible("Throw away a strip to free a jar.")
  trial = css(".station:nth-child(3) .trial.water canvas")
  box = tab.bounding_box(trial)
  expect tab.color_at(trial, box.width / 2.0, box.height * 0.61).g > 220
  soak(tab, 3)
  tab.type("Water", "1000")
  expect offers(tab) == [from_bottle, from_bottle]
  expect tab.name_of(trial) == "bottle A in water: blue above crimson"
  expect tab.color_at(trial, box.width / 2.0, box.height * 0.61).g < 50
  tab.click("Water in jar 3")
  expect saved_in(tab).jars[2]?.dyes_between(Span { low: 10, high: 18 })
    == Mix { blue: 6500, crimson: 6000 }
  expect offers(tab) == [from_pot]
}

test "a drip into the chosen bottle keeps it the ink, and another bottle brings back the last pot" {
  set_time_limit(120s)
  tab = ripe_game()
  tab.click("Pot 4: Raven, not tried yet")
  for (name, low, high) in [("Bottle A", 69, 99), ("Bottle B", 49, 69)] {
    tab.click(name)
    cut(tab, 1, low, high)
    soak(tab, 1)
  }

  for label in ["Part again", "Drip A into B"] { tab.click(label) }
  expect offers(tab) == ["Spot bottle B and stand it in…"]
  tab.click("Bottle A")
  expect offers(tab) == ["Spot Raven and stand it in…"]
  tab.click("Water in jar 3")
  expect tag(tab, 3)[0] == "Raven in water"
}

test "two tabs that have chosen the same bottle can't both spot it" {
  set_time_limit(120s)
  first = game_with_blend()
  first.click("Throw away the strip in jar 2")
  second = open_tab("/")
  for tab in [first, second] { tab.click("Part again") }
  second.click("Pause")
  wait(1s)
  expect offers(first) == [from_bottle, from_bottle]
  first.click("Water in jar 3")
  wait(1s)
  second.click("Water in jar 2")
  expect second.texts(css(".tag strong")) == ["Lamp black", "Lamp black", "Second run"]
}

test "an older game's bottle is spotted in a pause, and stays on the pencil line through a reload" {
  set_time_limit(120s)
  tab = player.open_save(games.before_second_runs)
  expect tab.texts(css(".tag span")) == ["Lamp black in water", "Walnut in spirit"]
  expect cuttings(tab) == ["2.0 ml"]
  expect tab.texts(css(".label h3, .contents")) == ["A · 14.0 ml", "54% blue, 45% yellow"]
  for label in ["Pause", "Part again", "Spirit in jar 3"] { tab.click(label) }
  wait(20s)
  tab.reload()
  expect tag(tab, 3) == ["Second run in spirit", "paused"]
  expect tab.texts(css(".label h3")) == ["A · 0.0 ml"]
  cut(tab, 3, 10, 18)
  expect tab.is_visible("Soak cutting 2: 12.0 ml, 54% blue, 45% yellow")
  expect tag(tab, 3)[1] == "no color left"
}

test "a trace of dye is painted fainter than a whole grain of it" {
  set_time_limit(120s)
  reds = [1, 100].map(blue => {
    tab = resume(games.with_bottle(Bottle { dyes: Mix { blue } }))
    tab.click("Part again")
    trial = css(".station:first-child .trial.water canvas")
    box = tab.bounding_box(trial)
    darkest = List.filled_by(20, row => {
      tab.color_at(trial, box.width / 2.0, box.height * F64(row + 10) / 100.0).r
    })

    tab.close()
    darkest.min() else 0
  })

  expect reds[0] > 235 and reds[1] < 200
}

// Whether both of the third jar's buttons are in the window, and clear of the masthead.
fn are_solvents_in_view(tab: BrowserTab, height: Int) -> Bool {
  masthead = tab.bounding_box(css(".masthead"))
  ["Water in jar 3", "Spirit in jar 3"].all(label => {
    box = tab.bounding_box(label)
    box.y >= 0.0 and box.y + box.height <= F64(height) and not box.overlaps(masthead)
  })
}

test "choosing a bottle brings the jars' buttons into view, with the strips above them" {
  set_time_limit(120s)
  tab = game_with_blend()
  for (width, height) in [(390, 800), (320, 568), (667, 375)] {
    tab.resize(width, height)
    scroll_until(tab, "Part again", 100.0)
    expect not are_solvents_in_view(tab, height)
    tab.click("Part again")
    expect are_solvents_in_view(tab, height)
    if height > width { expect tab.bounding_box(player.scissors(1)).y > 60.0 }
  }
}

test "the page only scrolls if the jars' buttons are out of sight, as they are behind the masthead" {
  set_time_limit(120s)
  tab = game_with_blend()
  tab.resize(390, 800)
  for (y, is_in_sight) in [(10.0, false), (150.0, true)] {
    scroll_until(tab, "Water in jar 3", y)
    expect are_solvents_in_view(tab, 800) == is_in_sight
    tab.click("Part again")
    expect are_solvents_in_view(tab, 800)
    expect ((tab.bounding_box("Water in jar 3").y - y).abs() < 1.0) == is_in_sight
  }
}

test "on a phone with no empty jar, the notice leaves the bins in reach" {
  set_time_limit(120s)
  tab = game_with_blend()
  tab.click("Water in jar 3")
  tab.resize(390, 800)
  scroll_until(tab, "Part again", 100.0)
  tab.click("Part again")
  wait(1s)
  notice = tab.bounding_box(css(".toast", showing: "Throw away a strip to free a jar."))
  expect tab.bounding_boxes(css(".discard")).all(bin => bin.y > notice.y + notice.height)
}

test "How to play teaches the move" {
  tab = ripe_game()
  tab.click("How to play")
  expect tab.has_text(role(:dialog, "How to play"), "To unmix a bottle, press Part again")
}
