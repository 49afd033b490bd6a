// Penciling a copy into a bead, in the pens and in the tree, and what becomes of the marks through
// chores, reloads, other tabs and damage.
import test_tabs { css, open_tab }
import ./playing {
  beads, choose, finish_first_puzzle, marks, names, offer, open_litter, open_phone, pass_fair,
  pass_on, pencil, play_on, propose, saved_game, sleep_through, start, tend, two_browsers,
}

with test_tabs

test "a mark can be made, changed and rubbed out, and never chooses or crosses out its animal" {
  tab = open_tab("/")
  tab.click("Cross out Ada")
  choose(tab, "Bram")
  expect offer(tab, "Holly", :spots) == ["spotted", "plain"]
  pencil(tab, "Holly", :spots, "spotted")
  pencil(tab, "Holly", :spots, "plain")
  pencil(tab, "Ada", :horns, "horned")
  pencil(tab, "Bram", :spots, "spotted", within: ".tree")
  expect marks(tab, ".pen") == ["Ada horned", "Holly plain", "Bram spotted"]
  expect marks(tab, ".tree") == ["Bram spotted"]
  expect beads(tab, ".pen", "Holly")[0] == "Spots: spotted, and may hide plain; penciled plain"
  expect offer(tab, "Holly", :spots) == ["spotted", "plain", "Rub out"]

  pencil(tab, "Bram", :spots, "Rub out")
  expect marks(tab, ".pen") == ["Ada horned", "Holly plain"]
  expect names(tab, ".vacancy") == ["Bram"] and names(tab, ".crossed-out") == ["Ada"]
}

test "neither a bead that's known nor a kit's can be penciled" {
  tab = open_tab("/")
  expect offer(tab, "Ada", :spots) == [] and offer(tab, "Elm", :spots) == []
  expect tab.count(css(".pen .gene button")) == tab.count(css(".pen .unknown"))
  expect tab.count(css(".tree .unknown")) == 6 and tab.count(css(".tree button")) == 0
}

test "the keyboard can pencil a bead, and still choose an animal" {
  tab = open_tab("/")
  tab.press_in("Holly, doe", "space")
  for key in ["tab", "enter", "down", "enter"] { tab.press(key) }
  expect marks(tab, ".pen") == ["Holly plain"] and names(tab, ".vacancy") == ["Holly"]
  expect tab.is_focused(css(".pen [aria-label=\"Pencil Holly's spots\"]"))
}

test "a finger can pencil a bead on a phone, and still choose an animal" {
  set_time_limit(2m)
  tab = open_phone(390, 844)
  start(tab, "Mountain", 161)
  tab.tap("Pencil Dill's coat")
  expect tab.bounding_boxes(css("[role=menu] button")).all(item => item.height >= 36.0)
  tab.tap("snow")
  expect marks(tab, ".pen") == ["Dill snow"] and names(tab, ".vacancy") == []
  tab.tap(css(".pen [data-name=Dill] .creature"))
  expect marks(tab, ".tree") == ["Dill snow"]
}

test "a wrong guess lasts until a chore settles it, and leaves no trace on the game" {
  (tab, unmarked) = (open_tab("/"), open_tab("/", browser: "unmarked"))
  pencil(tab, "Holly", :spots, "spotted")
  tab.reload()
  expect marks(tab, ".pen") == ["Holly spotted"] and tab.stored(:local, "game") is none
  tab.click("New litter")
  expect tab.texts(css("dialog .warning")) == ["This erases your crosses and pencil marks."]
  tab.click("Cancel")

  propose(tab, "Holly", "Bram")
  expect marks(tab, ".tree") == ["Holly spotted"] and saved_game(tab).visit().refused == []
  tab.click("Bathe them")
  expect tab.texts(css(".finding"))[0] == "Holly looks spotted, but has to be hiding plain."
  expect beads(tab, ".tree", "Holly")[0] == "Spots: spotted, hiding plain (a debt)"
  expect marks(tab, ".tree") == []

  tab.click("Rub their brows")
  tab.click(css(".onward"))
  pencil(tab, "Effie", :horns, "horned")
  pass_fair(tab, "Effie", "Colt")
  finish_first_puzzle(unmarked)
  expect tab.screen() == unmarked.screen() and saved_game(tab) == saved_game(unmarked)
  expect tab.count(css(".penciled, .gene button")) == 0

  start(tab, "Meadow", 161)
  expect marks(tab, ".pen") == []
  tab.reload()
  expect marks(tab, ".pen") == []
}

test "a chore keeps a mark that it leaves open, and rubs out one that it settles or rules out" {
  tab = open_litter("Mountain", 161)
  expect offer(tab, "Bryony", :coat) == ["rust", "honey", "snow"]
  expect offer(tab, "Dill", :coat) == ["ink", "rust", "honey", "snow"]
  expect offer(tab, "Dill", :ears) == []
  pencil(tab, "Bryony", :coat, "honey")
  pencil(tab, "Bryony", :ears, "lop")
  pencil(tab, "Dill", :coat, "rust")
  pencil(tab, "Dill", :spots, "plain")
  propose(tab, "Bryony", "Dill")
  expect marks(tab, ".tree") == ["Bryony honey", "Bryony lop", "Dill plain", "Dill rust"]

  tend(tab, "Part their wool", "Whistle to them")
  expect marks(tab, ".tree") == ["Bryony honey", "Dill plain"]
  expect beads(tab, ".tree", "Bryony")[3..] == [
    "Coat: rust, hiding honey or snow (a debt); penciled honey",
    "Ears: perky, hiding lop (a debt)",
  ]
  expect offer(tab, "Dill", :coat, within: ".tree") == ["honey", "snow"]
  pencil(tab, "Dill", :coat, "snow", within: ".tree")
  expect marks(tab, ".tree") == ["Bryony honey", "Dill plain", "Dill snow"]

  play_on(tab, saved_game(tab))
  expect tab.is_visible("The family album") and tab.count(css(".penciled, .gene button")) == 0
}

test "the ledger mentions an unchecked heir's mark, and never counts it" {
  tab = open_litter("Mountain", 161)
  pass_fair(tab, "Bryony", "Dill", "Part their wool", "Whistle to them")
  lines = tab.texts(css(".ledger li"))
  pencil(tab, "Dill", :coat, "snow", within: ".tree")
  pencil(tab, "Bryony", :horns, "horned", within: ".tree")
  expect tab.texts(css(".unchecked")) == ["You didn't check what Dill hides."]

  pencil(tab, "Dill", :spots, "plain", within: ".tree")
  expect tab.texts(css(".unchecked")) == ["You didn't check what Dill hides. You penciled plain."]
  expect tab.texts(css("[data-gene=spots] .debt"))[0] == "spotted from either"
  expect tab.texts(css("[data-gene=spots] li small"))[0] == "Dill, Monty"
  expect tab.texts(css(".ledger li")) == lines
}

test "whatever is penciled, a refusal gives the same reason" {
  set_time_limit(2m)
  tab = open_tab("/")
  is_moor = each(false, true)
  if is_moor {
    start(tab, "Moor", 54)
    pass_fair(tab, "Edie", "Tam")
  } else {
    start(tab, "Mountain", 3)
  }

  pair: List<Text> = if is_moor { ["Dot", "Monty"] } else { ["Dot", "Basil"] }
  propose(tab, pair[0], pair[1])
  reasons = tab.texts(css(".objection"))
  for name in pair + ["Tam"] {
    for guess in offer(tab, name, :coat, within: ".tree") {
      pencil(tab, name, :coat, guess, within: ".tree")
      expect tab.texts(css(".objection")) == reasons
    }
  }

  expect reasons.size == 1 and marks(tab, ".tree").size >= 2
}

test "tabs share their marks, and none is lost as they take turns" {
  (first, second) = (open_tab("/"), open_tab("/"))
  choose(second, "Bram")
  pencil(first, "Bram", :spots, "plain")
  expect marks(second, ".pen") == ["Bram plain"] and names(second, ".vacancy") == ["Bram"]
  pencil(second, "Holly", :spots, "spotted")
  propose(first, "Ada", "Elm")
  expect marks(first, ".pen") == ["Holly spotted", "Bram plain"]
  pencil(first, "Bram", :spots, "Rub out")
  expect marks(second, ".pen") == ["Holly spotted"]
}

test "a missed mark costs no move, and a mark on a bead that's since been settled only catches up" {
  (sleeper, awake) = two_browsers()
  pencil(awake, "Bram", :spots, "plain")
  pass_on(sleeper, awake, true)
  pencil(awake, "Ada", :horns, "horned")
  sleep_through(sleeper, awake)
  propose(sleeper, "Holly", "Bram")
  expect sleeper.is_visible("Holly and Bram fit the family")
  expect marks(sleeper, ".tree") == ["Bram plain"]

  pass_on(awake, sleeper, true)
  awake.click("Bathe them")
  sleep_through(sleeper, awake)
  pencil(sleeper, "Bram", :spots, each("spotted", "plain", "Rub out"), within: ".tree")
  expect sleeper.is_disabled("Bathe them")
  expect sleeper.stored(:local, "marks") == awake.stored(:local, "marks")
  for tab in [sleeper, awake] {
    tab.reload()
    expect marks(tab, ".tree") == []
  }
}

test "a tab that's behind adds a mark that's still on offer to those that it missed" {
  (sleeper, awake) = two_browsers()
  pencil(awake, "Bram", :spots, "plain")
  propose(awake, "Holly", "Bram")
  sleep_through(sleeper, awake)
  pencil(sleeper, "Holly", :spots, "spotted")
  expect marks(sleeper, ".tree") == ["Holly spotted", "Bram plain"]
  expect saved_game(sleeper) == saved_game(awake)
}

test "a mark for a closed fair, a ruled-out copy or an earlier game leaves the marks alone" {
  set_time_limit(2m)
  (sleeper, awake) = two_browsers()
  start(awake, "Mountain", 161)
  pass_on(sleeper, awake, true)
  missed = each(0..4)
  if missed == 3 {
    start(awake, "Meadow", 161)
    pencil(awake, "Holly", :spots, "plain")
  } else {
    if missed == 2 { start(awake, "Mountain", 161) }
    pencil(awake, "Dill", :coat, "snow")
  }

  if missed < 2 { pass_fair(awake, "Bryony", "Dill", "Part their wool") }

  sleep_through(sleeper, awake)
  pencil(sleeper, if missed == 0 { "Flora" } else { "Dill" }, :coat, "rust")
  expect sleeper.stored(:local, "marks") == awake.stored(:local, "marks")
  expect sleeper.texts(css(".puzzle, #stage")) == awake.texts(css(".puzzle, #stage"))
  expect marks(sleeper, "main") == [if missed == 3 { "Holly plain" } else { "Dill snow" }]
}

test "marks that outlive their game in the storage never show in another" {
  tab = open_tab("/")
  if each(true, false) { start(tab, "Meadow", 161) }
  pencil(tab, "Holly", :spots, "plain")
  stale = tab.stored(:local, "marks")
  start(tab, "Meadow", 161)
  tab.store(:local, "marks", stale)
  tab.reload()
  expect marks(tab, ".pen") == []
}

test "a game's marks don't come back when the first puzzle stands in for its lost save" {
  tab = open_tab("/")
  pencil(tab, "Holly", :spots, "spotted")
  if each(true, false) { propose(tab, "Holly", "Bram") } else { start(tab, "Moor", 5) }
  tab.store(:local, "game", each(some("damaged"), none))
  tab.reload()
  expect tab.is_visible("Meadow, litter 161") and marks(tab, ".pen") == []
  propose(tab, "Holly", "Bram")
  expect marks(tab, ".tree") == []
}

test "damaged marks are passed over in silence, and the game keeps its refusal and its crosses" {
  set_time_limit(2m)
  tab = open_tab("/")
  propose(tab, "Ada", "Bram")
  tab.click("Cross out Elm")
  pencil(tab, "Holly", :spots, "plain")
  whole = tab.stored(:local, "marks") else panic("no mark was saved")
  damaged = each(
    whole.first_bytes(whole.size - 3),
    "",
    "[7]",
    "null",
    whole.replace("plain", "snow"),
    whole.replace("Holly", "Nell"),
    whole.replace("Holly", "Ada"),
  )

  tab.store(:local, "marks", damaged)
  tab.reload()
  expect marks(tab, "main") == [] and tab.count(css(".warning")) == 0
  for name in ["Ada", "Bram"] { choose(tab, name) }
  expect tab.is_visible("Ada and Bram can't be the parents.")
    and names(tab, ".crossed-out") == ["Elm"]

  pencil(tab, "Holly", :spots, "plain")
  tab.reload()
  expect marks(tab, ".pen") == ["Holly plain"]
}

test "with a full storage, marks work in their own tab, and nothing is said of them" {
  (tab, roomy) = (open_tab("/"), open_tab("/", browser: "roomy"))
  tab.set_storage_full(true)
  for each_tab in [tab, roomy] {
    pencil(each_tab, "Holly", :spots, "plain")
    pencil(each_tab, "Bram", :spots, "spotted")
  }

  expect marks(tab, ".pen") == ["Holly plain", "Bram spotted"] and tab.screen() == roomy.screen()
  propose(tab, "Holly", "Bram")
  pencil(tab, "Bram", :spots, "plain", within: ".tree")
  expect marks(tab, ".tree") == ["Holly plain", "Bram plain"]
}
