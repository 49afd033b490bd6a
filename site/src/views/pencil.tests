// Penciling a copy into a bead, in the pens and in the tree.
import test_tabs { css, open_tab }
import ../playing {
  beads, choose, finish_first_puzzle, marks, names, offer, open_litter, open_phone, pass_fair,
  pencil, play_on, propose, saved_game, start, tend,
}

with test_tabs

test "a mark can be made, changed and rubbed out, and never chooses or crosses out its animal" {
  tab = open_tab("/")
  tab.click("Cross out Ada")
  choose(tab, "Bram")
  expect offer(tab, "Holly", :spots) == ["spotted", "plain"]
  pencil(tab, "Holly", :spots, "spotted")
  pencil(tab, "Holly", :spots, "plain")
  pencil(tab, "Ada", :horns, "horned")
  pencil(tab, "Bram", :spots, "spotted", within: ".tree")
  expect marks(tab, ".pen") == ["Ada horned", "Holly plain", "Bram spotted"]
  expect marks(tab, ".tree") == ["Bram spotted"]
  expect beads(tab, ".pen", "Holly")[0] == "Spots: spotted, and may hide plain; penciled plain"
  expect offer(tab, "Holly", :spots) == ["spotted", "plain", "Rub out"]

  pencil(tab, "Bram", :spots, "Rub out")
  expect marks(tab, ".pen") == ["Ada horned", "Holly plain"]
  expect names(tab, ".vacancy") == ["Bram"] and names(tab, ".crossed-out") == ["Ada"]
}

test "neither a bead that's known nor a kit's can be penciled" {
  tab = open_tab("/")
  expect offer(tab, "Ada", :spots) == [] and offer(tab, "Elm", :spots) == []
  expect tab.count(css(".pen .gene button")) == tab.count(css(".pen .unknown"))
  expect tab.count(css(".tree .unknown")) == 6 and tab.count(css(".tree button")) == 0
}

test "the keyboard can pencil a bead, and still choose an animal" {
  tab = open_tab("/")
  tab.press_in("Holly, doe", "space")
  for key in ["tab", "enter", "down", "enter"] { tab.press(key) }
  expect marks(tab, ".pen") == ["Holly plain"] and names(tab, ".vacancy") == ["Holly"]
  expect tab.is_focused(css(".pen [aria-label=\"Pencil Holly's spots\"]"))
}

test "a finger can pencil a bead on a phone, and still choose an animal" {
  set_time_limit(2m)
  tab = open_phone(390, 844)
  start(tab, "Mountain", 161)
  tab.tap("Pencil Dill's coat")
  expect tab.bounding_boxes(css("[role=menu] button")).all(item => item.height >= 36.0)
  tab.tap("snow")
  expect marks(tab, ".pen") == ["Dill snow"] and names(tab, ".vacancy") == []
  tab.tap(css(".pen [data-name=Dill] .creature"))
  expect marks(tab, ".tree") == ["Dill snow"]
}

test "a wrong guess lasts until a chore settles it, and leaves no trace on the game" {
  (tab, unmarked) = (open_tab("/"), open_tab("/", browser: "unmarked"))
  pencil(tab, "Holly", :spots, "spotted")
  tab.reload()
  expect marks(tab, ".pen") == ["Holly spotted"] and tab.stored(:local, "game") is none
  tab.click("New litter")
  expect tab.texts(css("dialog .warning")) == ["This erases your crosses and pencil marks."]
  tab.click("Cancel")

  propose(tab, "Holly", "Bram")
  expect marks(tab, ".tree") == ["Holly spotted"] and saved_game(tab).visit().refused == []
  tab.click("Bathe them")
  expect tab.texts(css(".finding"))[0] == "Holly looks spotted, but has to be hiding plain."
  expect beads(tab, ".tree", "Holly")[0] == "Spots: spotted, hiding plain (a debt)"
  expect marks(tab, ".tree") == []

  tab.click("Rub their brows")
  tab.click(css(".onward"))
  pencil(tab, "Effie", :horns, "horned")
  pass_fair(tab, "Effie", "Colt")
  finish_first_puzzle(unmarked)
  expect tab.screen() == unmarked.screen() and saved_game(tab) == saved_game(unmarked)
  expect tab.count(css(".penciled, .gene button")) == 0

  start(tab, "Meadow", 161)
  expect marks(tab, ".pen") == []
  tab.reload()
  expect marks(tab, ".pen") == []
}

test "a chore keeps a mark that it leaves open, and rubs out one that it settles or rules out" {
  tab = open_litter("Mountain", 161)
  expect offer(tab, "Bryony", :coat) == ["rust", "honey", "snow"]
  expect offer(tab, "Dill", :coat) == ["ink", "rust", "honey", "snow"]
  expect offer(tab, "Dill", :ears) == []
  pencil(tab, "Bryony", :coat, "honey")
  pencil(tab, "Bryony", :ears, "lop")
  pencil(tab, "Dill", :coat, "rust")
  pencil(tab, "Dill", :spots, "plain")
  propose(tab, "Bryony", "Dill")
  expect marks(tab, ".tree") == ["Bryony honey", "Bryony lop", "Dill plain", "Dill rust"]

  tend(tab, "Part their wool", "Whistle to them")
  expect marks(tab, ".tree") == ["Bryony honey", "Dill plain"]
  expect beads(tab, ".tree", "Bryony")[3..] == [
    "Coat: rust, hiding honey or snow (a debt); penciled honey",
    "Ears: perky, hiding lop (a debt)",
  ]
  expect offer(tab, "Dill", :coat, within: ".tree") == ["honey", "snow"]
  pencil(tab, "Dill", :coat, "snow", within: ".tree")
  expect marks(tab, ".tree") == ["Bryony honey", "Dill plain", "Dill snow"]

  play_on(tab, saved_game(tab))
  expect tab.is_visible("The family album") and tab.count(css(".penciled, .gene button")) == 0
}

test "the ledger mentions an unchecked heir's mark, and never counts it" {
  tab = open_litter("Mountain", 161)
  pass_fair(tab, "Bryony", "Dill", "Part their wool", "Whistle to them")
  lines = tab.texts(css(".ledger li"))
  pencil(tab, "Dill", :coat, "snow", within: ".tree")
  pencil(tab, "Bryony", :horns, "horned", within: ".tree")
  expect tab.texts(css(".unchecked")) == ["You didn't check what Dill hides."]

  pencil(tab, "Dill", :spots, "plain", within: ".tree")
  expect tab.texts(css(".unchecked")) == ["You didn't check what Dill hides. You penciled plain."]
  expect tab.texts(css("[data-gene=spots] .debt"))[0] == "spotted from either"
  expect tab.texts(css("[data-gene=spots] li small"))[0] == "Dill, Monty"
  expect tab.texts(css(".ledger li")) == lines
}

test "whatever is penciled, a refusal gives the same reason" {
  set_time_limit(2m)
  tab = open_tab("/")
  is_moor = each(false, true)
  if is_moor {
    start(tab, "Moor", 54)
    pass_fair(tab, "Edie", "Tam")
  } else {
    start(tab, "Mountain", 3)
  }

  pair: List<Text> = if is_moor { ["Dot", "Monty"] } else { ["Dot", "Basil"] }
  propose(tab, pair[0], pair[1])
  reasons = tab.texts(css(".objection"))
  for name in pair + ["Tam"] {
    for guess in offer(tab, name, :coat, within: ".tree") {
      pencil(tab, name, :coat, guess, within: ".tree")
      expect tab.texts(css(".objection")) == reasons
    }
  }

  expect reasons.size == 1 and marks(tab, ".tree").size >= 2
}
