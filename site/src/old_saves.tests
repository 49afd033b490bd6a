// The files in old_saves/ were taken from the storage of earlier versions of the page, so never
// write them again with a newer one. The names and beads here are those that the old page showed.
import json
import test_tabs { css }
import ./playing {
  beads, choose, finish_first_puzzle, names, open_saved, play_on, propose, saved_game,
}
import ./rules/game { Game }
import ./rules/walkthrough { everyone }

// This is from d2d1696, the first version that saved.
pub const refused: Str = embed "old_saves/meadow_161_refused.json"

// These are from 69c1c95, whose chores ignored the founders.
pub const tending: Str = embed "old_saves/meadow_52_tending.json"
pub const second_fair: Str = embed "old_saves/moor_5_second_fair.json"
pub const finished: Str = embed "old_saves/mountain_7_finished.json"

// These are from 40193c0, which gave every level the Meadow's names.
const mountain_first: Str = embed "old_saves/mountain_172_first_fair.json"
const mountain_second: Str = embed "old_saves/mountain_172_second_fair.json"
const mountain_third: Str = embed "old_saves/mountain_172_third_fair.json"
const mountain_fourth: Str = embed "old_saves/mountain_172_fourth_fair.json"

const moor_tree: List<Text> = [
  "Thea", "Bram", "Rosa", "Tam", "Kip", "Opal", "Alder", "Ada", "Fern", "Perry",
]

test "an old save is written back with nothing lost" {
  text = each(refused, tending, second_fair, finished)
  expect json.encode(json.decode<Game>(text)) == text.trim()
}

test "the first version's save still has its refusal, and loses that ribbon" with test_tabs {
  tab = open_saved(refused)
  choose(tab, "Ada")
  choose(tab, "Bram")
  expect tab.texts(css(".objection"))
    == ["Spots: Gus is plain, so his mother has to pass on plain. Ada can only give spotted."]
  finish_first_puzzle(tab)
  expect tab.texts(css(".score"))
    == ["Right the first time at 1 of 2 fairs. You had 1 pair refused."]
}

test "an old save's chore shows the corrected finding, and one chore is left" with test_tabs {
  tab = open_saved(tending)
  expect names(tab, ".tree").join(" ")
    == "Effie Kip Maud Ezra Greta Cob Rue Wren Clover Colt Vetch Basil"

  // The old page said that Ezra wasn't certain to be hiding anything.
  expect tab.texts(css(".finding")) == [
    "Maud isn't certain to be hiding anything.",
    "Ezra looks spotted, but has to be hiding plain.",
  ]
  tab.click("Rub their brows")
  tab.click("Tuck them in, and meet the founders")
  expect beads(tab, ".tree", "Ezra")[0] == "Spots: spotted, hiding plain (a debt)"
}

// Under another number, it's a game that this version would have dealt differently.
test "an old save keeps its animals however they were dealt, and can be finished" with test_tabs {
  number = each(5, 6)
  text = second_fair.replace(`"number":5,`, `"number":` + "{number},")
  tab = open_saved(text)
  expect tab.is_visible("Moor, litter {number}") and names(tab, ".tree") == moor_tree
  expect names(tab, ".pen").join(" ") == "Clover Iris Mabel Maud Dill Gus Noll Zeb"

  play_on(tab, json.decode<Game>(text))
  expect tab.is_visible("Page 1 of 4") and names(tab, ".tree")[10..] == moor_tree[2..]
}

test "the old save of Moor 5 still accepts Maud and Gus" with test_tabs {
  tab = open_saved(second_fair)
  propose(tab, "Maud", "Gus")
  expect tab.is_visible("Maud and Gus fit the family")
}

test "an old save plays to the end with nobody renamed, and no name used twice" with test_tabs {
  set_time_limit(2m)
  text = each(second_fair, mountain_first, mountain_second, mountain_third, mountain_fourth)
  (tab, was) = (open_saved(text), json.decode<Game>(text))
  expect names(tab, ".pen") == (was.visit().fair.does + was.visit().fair.bucks).map(it => it.name)

  play_on(tab, was)
  met = everyone(saved_game(tab))
  expect saved_game(tab).stage == :finished and everyone(was).all(card => met.has(card))
  expect Set.of(met.map(card => card.name)).size == met.size
}

// This is how 6c10467, the last version with no pencil, saved a game's id and its crosses.
test "a game that was saved with Elm crossed out opens with Elm crossed out" with test_tabs {
  tab = open_saved(refused.trim()[..refused.trim().size - 1] + `,"id":319591600117}`)
  fair = `{"game":319591600117,"level":"meadow","number":161,"visit":0}`
  tab.store(:local, "crosses", `{"fair":` + fair + `,"names":["Elm"]}`)
  tab.reload()
  expect names(tab, ".crossed-out") == ["Elm"] and tab.count(css(".warning, .penciled")) == 0
}

test "an old finished album reveals the same genes" with test_tabs {
  tab = open_saved(finished)
  expect tab.texts(css(".finale .caption p"))
    == ["It begins with the founders, Dot and Teasel. They have Basil, Daisy and Clover."]
  expect beads(tab, ".tree", "Mabel") == [
    "Spots: pure plain",
    "Horns: hornless, hiding horned (a debt)",
    "Fleece: pure straight",
    "Coat: ink, hiding snow",
    "Ears: perky, hiding lop (on papers)",
  ]
  expect beads(tab, ".tree", "Ivy") == [
    "Spots: pure spotted",
    "Horns: hornless, hiding horned",
    "Fleece: pure curly",
    "Coat: pure snow",
    "Ears: perky, hiding lop",
  ]
}
