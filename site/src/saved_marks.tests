// Pencil marks through reloads, other tabs and damage.
import test_tabs { css, open_tab }
import ./playing {
  choose, marks, names, pass_fair, pass_on, pencil, propose, saved_game, sleep_through, start,
  two_browsers,
}

with test_tabs

test "tabs share their marks, and none is lost as they take turns" {
  (first, second) = (open_tab("/"), open_tab("/"))
  choose(second, "Bram")
  pencil(first, "Bram", :spots, "plain")
  expect marks(second, ".pen") == ["Bram plain"] and names(second, ".vacancy") == ["Bram"]
  pencil(second, "Holly", :spots, "spotted")
  propose(first, "Ada", "Elm")
  expect marks(first, ".pen") == ["Holly spotted", "Bram plain"]
  pencil(first, "Bram", :spots, "Rub out")
  expect marks(second, ".pen") == ["Holly spotted"]
}

test "a missed mark costs no move, and a mark on a bead that's since been settled only catches up" {
  (sleeper, awake) = two_browsers()
  pencil(awake, "Bram", :spots, "plain")
  pass_on(sleeper, awake, true)
  pencil(awake, "Ada", :horns, "horned")
  sleep_through(sleeper, awake)
  propose(sleeper, "Holly", "Bram")
  expect sleeper.is_visible("Holly and Bram fit the family")
  expect marks(sleeper, ".tree") == ["Bram plain"]

  pass_on(awake, sleeper, true)
  awake.click("Bathe them")
  sleep_through(sleeper, awake)
  pencil(sleeper, "Bram", :spots, each("spotted", "plain", "Rub out"), within: ".tree")
  expect sleeper.is_disabled("Bathe them")
  expect sleeper.stored(:local, "marks") == awake.stored(:local, "marks")
  for tab in [sleeper, awake] {
    tab.reload()
    expect marks(tab, ".tree") == []
  }
}

test "a tab that's behind adds a mark that's still on offer to those that it missed" {
  (sleeper, awake) = two_browsers()
  pencil(awake, "Bram", :spots, "plain")
  propose(awake, "Holly", "Bram")
  sleep_through(sleeper, awake)
  pencil(sleeper, "Holly", :spots, "spotted")
  expect marks(sleeper, ".tree") == ["Holly spotted", "Bram plain"]
  expect saved_game(sleeper) == saved_game(awake)
}

test "a mark for a closed fair, a ruled-out copy or an earlier game leaves the marks alone" {
  set_time_limit(2m)
  (sleeper, awake) = two_browsers()
  start(awake, "Mountain", 161)
  pass_on(sleeper, awake, true)
  missed = each(0..4)
  if missed == 3 {
    start(awake, "Meadow", 161)
    pencil(awake, "Holly", :spots, "plain")
  } else {
    if missed == 2 { start(awake, "Mountain", 161) }
    pencil(awake, "Dill", :coat, "snow")
  }

  if missed < 2 { pass_fair(awake, "Bryony", "Dill", "Part their wool") }

  sleep_through(sleeper, awake)
  pencil(sleeper, if missed == 0 { "Flora" } else { "Dill" }, :coat, "rust")
  expect sleeper.stored(:local, "marks") == awake.stored(:local, "marks")
  expect sleeper.texts(css(".puzzle, #stage")) == awake.texts(css(".puzzle, #stage"))
  expect marks(sleeper, "main") == [if missed == 3 { "Holly plain" } else { "Dill snow" }]
}

test "marks that outlive their game in the storage never show in another" {
  tab = open_tab("/")
  if each(true, false) { start(tab, "Meadow", 161) }
  pencil(tab, "Holly", :spots, "plain")
  stale = tab.stored(:local, "marks")
  start(tab, "Meadow", 161)
  tab.store(:local, "marks", stale)
  tab.reload()
  expect marks(tab, ".pen") == []
}

test "a game's marks don't come back when the first puzzle stands in for its lost save" {
  tab = open_tab("/")
  pencil(tab, "Holly", :spots, "spotted")
  if each(true, false) { propose(tab, "Holly", "Bram") } else { start(tab, "Moor", 5) }
  tab.store(:local, "game", each(some("damaged"), none))
  tab.reload()
  expect tab.is_visible("Meadow, litter 161") and marks(tab, ".pen") == []
  propose(tab, "Holly", "Bram")
  expect marks(tab, ".tree") == []
}

test "damaged marks are passed over in silence, and the game keeps its refusal and its crosses" {
  set_time_limit(2m)
  tab = open_tab("/")
  propose(tab, "Ada", "Bram")
  tab.click("Cross out Elm")
  pencil(tab, "Holly", :spots, "plain")
  whole = tab.stored(:local, "marks") else panic("no mark was saved")
  damaged = each(
    whole.first_bytes(whole.size - 3),
    "",
    "[7]",
    "null",
    whole.replace("plain", "snow"),
    whole.replace("Holly", "Nell"),
    whole.replace("Holly", "Ada"),
  )

  tab.store(:local, "marks", damaged)
  tab.reload()
  expect marks(tab, "main") == [] and tab.count(css(".warning")) == 0
  for name in ["Ada", "Bram"] { choose(tab, name) }
  expect tab.is_visible("Ada and Bram can't be the parents.")
    and names(tab, ".crossed-out") == ["Elm"]

  pencil(tab, "Holly", :spots, "plain")
  tab.reload()
  expect marks(tab, ".pen") == ["Holly plain"]
}

test "with a full storage, marks work in their own tab, and nothing is said of them" {
  (tab, roomy) = (open_tab("/"), open_tab("/", browser: "roomy"))
  tab.set_storage_full(true)
  for each_tab in [tab, roomy] {
    pencil(each_tab, "Holly", :spots, "plain")
    pencil(each_tab, "Bram", :spots, "spotted")
  }

  expect marks(tab, ".pen") == ["Holly plain", "Bram spotted"] and tab.screen() == roomy.screen()
  propose(tab, "Holly", "Bram")
  pencil(tab, "Bram", :spots, "plain", within: ".tree")
  expect marks(tab, ".tree") == ["Holly plain", "Bram plain"]
}
