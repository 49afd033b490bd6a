// Which saved games are refused, and what the page does with one that it can't read.
import json
import test_tabs { css, open_tab }
import ./old_saves { finished, refused, second_fair, tending }
import ./playing { open_saved, propose, start }
import ./rules/game { Game }

const apology = "Your saved game couldn't be read. If you play on from here, it will be put aside."

fn edited(text: Str, from: Str, to: Str) -> Text {
  if not text.contains(from) { panic("the save doesn't have {from}") }
  text.replace(from, to)
}

fn loads(text: Str, from: Str, to: Str) -> Bool {
  json.try_decode<Game>(edited(text, from, to)) is not none
}

test "a save is only loaded if its chores could have been done" {
  this_visit = `"chores":["spots"]`
  expect loads(tending, this_visit, `"chores":[]`)
  expect loads(tending, this_visit, `"chores":["horns","spots"]`)
  for chores in [`["spots","spots"]`, `["coat"]`, `["ears"]`, `["fleece"]`] {
    expect not loads(tending, this_visit, `"chores":` + chores)
  }

  earlier_visit = `"chores":["coat","spots"]`
  expect loads(second_fair, earlier_visit, `"chores":["coat","horns"]`)
  expect not loads(second_fair, earlier_visit, `"chores":["coat","spots","horns"]`)
  expect not loads(second_fair, earlier_visit, `"chores":["coat"]`)
  expect not loads(second_fair, `"chores":[]`, `"chores":["coat"]`)
}

test "a save is only loaded if an animal of its level could have each card" {
  elm = `"Elm","sex":"buck","clues":{"spots":{"shows":"plain"}`
  expect loads(refused, elm, `"Elm","sex":"buck","clues":{"spots":{"shows":"spotted"}`)
  expect not loads(refused, elm, `"Elm","sex":"buck","clues":{"spots":{"shows":"ink"}`)
  expect not loads(refused, elm, `"Elm","sex":"buck","clues":{"spots":"unseen"`)
  expect not loads(refused, elm, `"Elm","sex":"doe","clues":{"spots":{"shows":"plain"}`)

  nell = `"Nell","sex":"doe","clues":{"spots":`
  expect not loads(refused, nell + `{"shows":"spotted"}`, nell + `"unseen"`)
}

test "a save isn't loaded if it bars the pair that its fair was stocked with" {
  expect loads(refused, `{"doe":0,"buck":0}`, `{"doe":1,"buck":0}`)
  expect not loads(refused, `{"doe":0,"buck":0}`, `{"doe":2,"buck":0}`)
}

test "a saved game whose genes don't explain its album isn't loaded" with test_tabs {
  tab = open_tab("/")
  propose(tab, "Holly", "Bram")
  text = tab.stored(:local, "game") else panic("nothing was saved")

  // This straightens every curly fleece on the cards, while the saved genes stay curly.
  forged = text.replace(`{"both":["curly","curly"]}`, `{"both":["straight","straight"]}`)
  expect forged != text
  tab.store(:local, "game", forged)
  tab.reload()
  expect tab.is_visible("Visit 1 of 2") and tab.count(css(".vacancy")) == 2
}

test "a save with a third chore gives way to the first puzzle, and is put aside" with test_tabs {
  text = edited(tending, `"chores":["spots"]`, `"chores":["spots","horns","spots"]`)
  tab = open_saved(text)
  expect tab.is_visible("Meadow, litter 161")
  propose(tab, "Holly", "Bram")
  expect tab.stored(:local, "game.unread") == text
}

test "the page says so when it can't read the saved game" with test_tabs {
  tab = open_saved(edited(second_fair, `"level":"moor"`, `"level":"marsh"`))
  expect tab.is_visible("Meadow, litter 161") and tab.is_visible(apology)
}

test "the page owns up to a save that's cut short, and keeps it when play goes on" with test_tabs {
  set_time_limit(2m)
  whole = each(refused, tending, second_fair, finished).trim()
  tab = open_saved(whole)
  expect not tab.is_visible(apology)
  for quarter in 1..4 {
    text = whole.first_bytes(whole.size * quarter / 4)
    tab.store(:local, "game", text)
    expect tab.is_visible(apology)
    tab.reload()
    expect tab.is_visible(apology)

    if quarter == 2 { start(tab, "Meadow", 7) } else { propose(tab, "Holly", "Bram") }
    key = if quarter == 1 { "game.unread" } else { "game.unread.{quarter}" }
    expect not tab.is_visible(apology) and tab.stored(:local, key) == text
  }
}

test "a tab that's open when its save is damaged plays on from what it shows" with test_tabs {
  tab = open_saved(tending)
  tab.store(:local, "game", tending.first_bytes(100), is_heard: each(true, false))
  tab.click("Rub their brows")
  tab.reload()
  expect tab.is_visible("Meadow, litter 52") and tab.count(css(".finding")) == 4
}

test "in the paddock, the notice stands below, until a chore puts the save aside" with test_tabs {
  tab = open_tab("/")
  propose(tab, "Holly", "Bram")
  tab.store(:local, "game", "damaged")
  expect tab.texts(css(".alert")) == [apology]
  paddock = tab.bounding_box(css(".paddock"))
  expect tab.bounding_box(css(".alert")).y >= paddock.y + paddock.height

  tab.click("Bathe them")
  expect tab.count(css(".alert")) == 0 and tab.stored(:local, "game.unread") == "damaged"
}

test "a link leaves an unreadable save in place until its press, and then puts it aside"
    with test_tabs {
  tab = open_saved("torn")
  tab.visit("/?level=moor&litter=54")
  expect tab.stored(:local, "game") == "torn"
  tab.click("Meet the kits")
  expect tab.texts(css(".puzzle")) == ["Moor, litter 54"]
  expect tab.stored(:local, "game.unread") == "torn"
}
