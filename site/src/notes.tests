import test_tabs { BrowserTab, css, open_tab }
import ./playing { choose, names, propose, saved_game, start, tend }

with test_tabs

fn crossed(tab: BrowserTab) -> Text { names(tab, ".crossed-out").join(" ") }

fn chosen(tab: BrowserTab) -> Text { names(tab, ".vacancy").join(" ") }

test "crosses come back after a reload, until the litter is started again" {
  tab = open_tab("/")
  for name in ["Ada", "Elm"] { tab.click("Cross out {name}") }
  tab.reload()
  expect crossed(tab) == "Ada Elm" and tab.stored(:local, "game") is none
  tab.click("New litter")
  expect tab.count(css("dialog")) == 1 and tab.count(css("dialog .warning")) == 0
  tab.click("Cancel")

  choose(tab, "Ada")
  tab.reload()
  expect crossed(tab) == "Elm" and chosen(tab) == ""
  propose(tab, "Ada", "Bram")
  tab.reload()
  expect crossed(tab) == "Elm" and crossed(open_tab("/")) == "Elm"

  start(tab, "Meadow", 161)
  expect crossed(tab) == ""
  tab.reload()
  expect crossed(tab) == ""
}

test "tabs share their crosses, and one lets go of an animal that another had chosen" {
  (first, second) = (open_tab("/"), open_tab("/"))
  for name in ["Ada", "Bram"] { choose(second, name) }
  first.click("Cross out Ada")
  expect crossed(second) == "Ada" and chosen(second) == "Bram"
  first.click("Cross out Ada")
  expect crossed(second) == "" and chosen(second) == "Bram"

  first.click("Cross out Elm")
  choose(second, "Elm")
  expect crossed(first) == "" and chosen(second) == "Elm"
}

// Gives `sleeper` what a tab in another browser has saved, as writes that it doesn't hear.
fn sleep_through(sleeper: BrowserTab, awake: BrowserTab) {
  for key in ["game", "crosses"] {
    sleeper.store(:local, key, awake.stored(:local, key), is_heard: false)
  }
}

fn two_browsers() -> (BrowserTab, BrowserTab) { (open_tab("/"), open_tab("/", browser: "awake")) }

test "a cross that a tab slept through costs it neither its move nor its ribbon" {
  (sleeper, awake) = two_browsers()
  for name in ["Holly", "Bram"] { choose(sleeper, name) }
  awake.click("Cross out {each("Elm", "Holly")}")
  sleep_through(sleeper, awake)
  sleeper.click("Propose this pair")
  expect sleeper.is_visible("Holly and Bram fit the family")
  expect saved_game(sleeper).visits[0].refused == []
}

test "a tab that slept through a refusal and some crosses adds its own to them" {
  (sleeper, awake) = two_browsers()
  propose(awake, "Ada", "Bram")
  for name in ["Bess", "Elm"] { awake.click("Cross out {name}") }
  sleep_through(sleeper, awake)
  for name in ["Bess", "Dill"] { sleeper.click("Cross out {name}") }
  expect crossed(sleeper) == "Bess Dill Elm" and saved_game(sleeper) == saved_game(awake)
}

test "a cross at the first fair changes nothing at the second" {
  (sleeper, awake) = two_browsers()
  propose(awake, "Holly", "Bram")
  tend(awake)
  awake.click("Cross out Una")
  sleep_through(sleeper, awake)
  sleeper.click("Cross out Bess")
  expect sleeper.is_visible("Visit 2 of 2") and crossed(sleeper) == "Una"
  sleeper.reload()
  expect sleeper.is_visible("Visit 2 of 2") and crossed(sleeper) == "Una"
}

test "nothing that's marked in an earlier try at a litter changes the crosses of the next" {
  (sleeper, awake) = two_browsers()
  sleeper.click("Cross out Elm")
  start(awake, "Meadow", 161)
  for name in ["Ada", "Elm"] { awake.click("Cross out {name}") }
  sleep_through(sleeper, awake)
  match each(0..3) {
    0 => sleeper.click("Cross out Bess")
    1 => sleeper.click("Cross out Elm")
    else => choose(sleeper, "Ada")
  }

  sleeper.reload()
  expect crossed(sleeper) == "Ada Elm"
}

test "crosses that outlive their fair in the storage never show at another" {
  tab = open_tab("/")
  start(tab, "Meadow", 161)
  tab.click("Cross out Elm")
  stale = tab.stored(:local, "crosses")
  start(tab, "Meadow", 161)
  tab.store(:local, "crosses", stale)
  tab.reload()
  expect crossed(tab) == ""
}

test "a fair's crosses don't come back when the first puzzle stands in for a damaged save" {
  tab = open_tab("/")
  tab.click("Cross out Elm")
  if each(true, false) { propose(tab, "Holly", "Bram") } else { start(tab, "Moor", 5) }
  tab.store(:local, "game", "damaged")
  tab.reload()
  expect tab.is_visible("Meadow, litter 161") and crossed(tab) == ""
}

test "damaged crosses are passed over in silence, and the game keeps its refusal" {
  tab = open_tab("/")
  propose(tab, "Ada", "Bram")
  tab.click("Cross out Elm")
  whole = tab.stored(:local, "crosses") else panic("no cross was saved")
  tab.store(:local, "crosses", each(whole.first_bytes(whole.size - 3), "", "[7]", "null"))
  tab.reload()
  expect crossed(tab) == "" and tab.count(css(".warning")) == 0
  for name in ["Ada", "Bram"] { choose(tab, name) }
  expect tab.is_visible("Ada and Bram can't be the parents.")

  tab.click("Cross out Elm")
  tab.reload()
  expect crossed(tab) == "Elm"
}

test "with a full storage, crosses work in their own tab, and nothing is said of them" {
  (tab, roomy) = (open_tab("/"), open_tab("/", browser: "roomy"))
  tab.set_storage_full(true)
  for each_tab in [tab, roomy] {
    for name in ["Ada", "Bess", "Elm"] { each_tab.click("Cross out {name}") }
    choose(each_tab, "Ada")
  }

  expect crossed(tab) == "Bess Elm" and tab.screen() == roomy.screen()
}

test "a cross doesn't take a tab that can't save back to its last saved game" {
  tab = open_tab("/")
  propose(tab, "Ada", "Bram")
  tab.click("Cross out Elm")
  tab.set_storage_full(true)
  propose(tab, "Holly", "Bram")
  tend(tab)
  for name in ["Una", "Cob"] { tab.click("Cross out {name}") }
  expect tab.is_visible("Visit 2 of 2") and crossed(tab) == "Una Cob"
}
