// The files in old_saves/ were taken from the storage of earlier versions of the page, so never
// write them again with a newer one. The names and beads here are those that the old page showed.
import json
import test_tabs { css, open_tab }
import ./playing {
  beads, choose, finish_first_puzzle, names, open_saved, play_on, propose, saved_game, start,
}
import ./rules/game { Game }
import ./rules/walkthrough { everyone }

// This is from d2d1696, the first version that saved.
const refused: Str = embed "old_saves/meadow_161_refused.json"

// These are from 69c1c95, whose chores ignored the founders.
const tending: Str = embed "old_saves/meadow_52_tending.json"
const second_fair: Str = embed "old_saves/moor_5_second_fair.json"
const finished: Str = embed "old_saves/mountain_7_finished.json"

// These are from 40193c0, which gave every level the Meadow's names.
const mountain_first: Str = embed "old_saves/mountain_172_first_fair.json"
const mountain_second: Str = embed "old_saves/mountain_172_second_fair.json"
const mountain_third: Str = embed "old_saves/mountain_172_third_fair.json"
const mountain_fourth: Str = embed "old_saves/mountain_172_fourth_fair.json"

const moor_tree: List<Text> = [
  "Thea", "Bram", "Rosa", "Tam", "Kip", "Opal", "Alder", "Ada", "Fern", "Perry",
]

test "an old save is written back with nothing lost" {
  text = each(refused, tending, second_fair, finished)
  expect json.encode(json.decode<Game>(text)) == text.trim()
}

test "the first version's save still has its refusal, and loses that ribbon" with test_tabs {
  tab = open_saved(refused)
  choose(tab, "Ada")
  choose(tab, "Bram")
  expect tab.texts(css(".objection"))
    == ["Spots: Gus is plain, so his mother has to pass on plain. Ada can only give spotted."]
  finish_first_puzzle(tab)
  expect tab.texts(css(".score"))
    == ["Right the first time at 1 of 2 fairs. You had 1 pair refused."]
}

test "an old save's chore shows the corrected finding, and one chore is left" with test_tabs {
  tab = open_saved(tending)
  expect names(tab, ".tree").join(" ")
    == "Effie Kip Maud Ezra Greta Cob Rue Wren Clover Colt Vetch Basil"

  // The old page said that Ezra wasn't certain to be hiding anything.
  expect tab.texts(css(".finding")) == [
    "Maud isn't certain to be hiding anything.",
    "Ezra looks spotted, but has to be hiding plain.",
  ]
  tab.click("Rub their brows")
  tab.click("Tuck them in, and meet the founders")
  expect beads(tab, ".tree", "Ezra")[0] == "Spots: spotted, hiding plain (a debt)"
}

// Under another number, it's a game that this version would have dealt differently.
test "an old save keeps its animals however they were dealt, and can be finished" with test_tabs {
  number = each(5, 6)
  text = second_fair.replace(`"number":5,`, `"number":` + "{number},")
  tab = open_saved(text)
  expect tab.is_visible("Moor, litter {number}") and names(tab, ".tree") == moor_tree
  expect names(tab, ".pen").join(" ") == "Clover Iris Mabel Maud Dill Gus Noll Zeb"

  play_on(tab, json.decode<Game>(text))
  expect tab.is_visible("Page 1 of 4") and names(tab, ".tree")[10..] == moor_tree[2..]
}

test "the old save of Moor 5 still accepts Maud and Gus" with test_tabs {
  tab = open_saved(second_fair)
  propose(tab, "Maud", "Gus")
  expect tab.is_visible("Maud and Gus fit the family")
}

test "an old save plays to the end with nobody renamed, and no name used twice" with test_tabs {
  set_time_limit(2m)
  text = each(second_fair, mountain_first, mountain_second, mountain_third, mountain_fourth)
  (tab, was) = (open_saved(text), json.decode<Game>(text))
  expect names(tab, ".pen") == (was.visit().fair.does + was.visit().fair.bucks).map(it => it.name)

  play_on(tab, was)
  met = everyone(saved_game(tab))
  expect saved_game(tab).stage == :finished and everyone(was).all(card => met.has(card))
  expect Set.of(met.map(card => card.name)).size == met.size
}

// This is how 6c10467, the last version with no pencil, saved a game's id and its crosses.
test "a game that was saved with Elm crossed out opens with Elm crossed out" with test_tabs {
  tab = open_saved(refused.trim()[..refused.trim().size - 1] + `,"id":319591600117}`)
  fair = `{"game":319591600117,"level":"meadow","number":161,"visit":0}`
  tab.store(:local, "crosses", `{"fair":` + fair + `,"names":["Elm"]}`)
  tab.reload()
  expect names(tab, ".crossed-out") == ["Elm"] and tab.count(css(".warning, .penciled")) == 0
}

test "an old finished album reveals the same genes" with test_tabs {
  tab = open_saved(finished)
  expect tab.texts(css(".finale .caption p"))
    == ["It begins with the founders, Dot and Teasel. They have Basil, Daisy and Clover."]
  expect beads(tab, ".tree", "Mabel") == [
    "Spots: pure plain",
    "Horns: hornless, hiding horned (a debt)",
    "Fleece: pure straight",
    "Coat: ink, hiding snow",
    "Ears: perky, hiding lop (on papers)",
  ]
  expect beads(tab, ".tree", "Ivy") == [
    "Spots: pure spotted",
    "Horns: hornless, hiding horned",
    "Fleece: pure curly",
    "Coat: pure snow",
    "Ears: perky, hiding lop",
  ]
}

fn edited(text: Str, from: Str, to: Str) -> Text {
  if not text.contains(from) { panic("the save doesn't have {from}") }
  text.replace(from, to)
}

fn loads(text: Str, from: Str, to: Str) -> Bool {
  json.try_decode<Game>(edited(text, from, to)) is not none
}

test "a save is only loaded if its chores could have been done" {
  this_visit = `"chores":["spots"]`
  expect loads(tending, this_visit, `"chores":[]`)
  expect loads(tending, this_visit, `"chores":["horns","spots"]`)
  for chores in [`["spots","spots"]`, `["coat"]`, `["ears"]`, `["fleece"]`] {
    expect not loads(tending, this_visit, `"chores":` + chores)
  }

  earlier_visit = `"chores":["coat","spots"]`
  expect loads(second_fair, earlier_visit, `"chores":["coat","horns"]`)
  expect not loads(second_fair, earlier_visit, `"chores":["coat","spots","horns"]`)
  expect not loads(second_fair, earlier_visit, `"chores":["coat"]`)
  expect not loads(second_fair, `"chores":[]`, `"chores":["coat"]`)
}

test "a save is only loaded if an animal of its level could have each card" {
  elm = `"Elm","sex":"buck","clues":{"spots":{"shows":"plain"}`
  expect loads(refused, elm, `"Elm","sex":"buck","clues":{"spots":{"shows":"spotted"}`)
  expect not loads(refused, elm, `"Elm","sex":"buck","clues":{"spots":{"shows":"ink"}`)
  expect not loads(refused, elm, `"Elm","sex":"buck","clues":{"spots":"unseen"`)
  expect not loads(refused, elm, `"Elm","sex":"doe","clues":{"spots":{"shows":"plain"}`)

  nell = `"Nell","sex":"doe","clues":{"spots":`
  expect not loads(refused, nell + `{"shows":"spotted"}`, nell + `"unseen"`)
}

test "a save isn't loaded if it bars the pair that its fair was stocked with" {
  expect loads(refused, `{"doe":0,"buck":0}`, `{"doe":1,"buck":0}`)
  expect not loads(refused, `{"doe":0,"buck":0}`, `{"doe":2,"buck":0}`)
}

test "a save with a third chore gives way to the first puzzle, and is put aside" with test_tabs {
  text = edited(tending, `"chores":["spots"]`, `"chores":["spots","horns","spots"]`)
  tab = open_saved(text)
  expect tab.is_visible("Meadow, litter 161")
  propose(tab, "Holly", "Bram")
  expect tab.stored(:local, "game.unread") == text
}

const apology = "Your saved game couldn't be read. If you play on from here, it will be put aside."

test "the page says so when it can't read the saved game" with test_tabs {
  tab = open_saved(edited(second_fair, `"level":"moor"`, `"level":"marsh"`))
  expect tab.is_visible("Meadow, litter 161") and tab.is_visible(apology)
}

test "the page owns up to a save that's cut short, and keeps it when play goes on" with test_tabs {
  set_time_limit(2m)
  whole = each(refused, tending, second_fair, finished).trim()
  tab = open_saved(whole)
  expect not tab.is_visible(apology)
  for quarter in 1..4 {
    text = whole.first_bytes(whole.size * quarter / 4)
    tab.store(:local, "game", text)
    expect tab.is_visible(apology)
    tab.reload()
    expect tab.is_visible(apology)

    if quarter == 2 { start(tab, "Meadow", 7) } else { propose(tab, "Holly", "Bram") }
    key = if quarter == 1 { "game.unread" } else { "game.unread.{quarter}" }
    expect not tab.is_visible(apology) and tab.stored(:local, key) == text
  }
}

test "a tab that's open when its save is damaged plays on from what it shows" with test_tabs {
  tab = open_saved(tending)
  tab.store(:local, "game", tending.first_bytes(100), is_heard: each(true, false))
  tab.click("Rub their brows")
  tab.reload()
  expect tab.is_visible("Meadow, litter 52") and tab.count(css(".finding")) == 4
}

test "in the paddock, the notice stands below, until a chore puts the save aside" with test_tabs {
  tab = open_tab("/")
  propose(tab, "Holly", "Bram")
  tab.store(:local, "game", "damaged")
  expect tab.texts(css(".alert")) == [apology]
  paddock = tab.bounding_box(css(".paddock"))
  expect tab.bounding_box(css(".alert")).y >= paddock.y + paddock.height

  tab.click("Bathe them")
  expect tab.count(css(".alert")) == 0 and tab.stored(:local, "game.unread") == "damaged"
}
