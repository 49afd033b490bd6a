import test_tabs { css, open_tab }
import ../playing { beads, names, open_litter, pass_fair, propose, tend }

with test_tabs

test "each chore makes the pair younger, and uncovers one gene" {
  tab = open_tab("/")
  propose(tab, "Holly", "Bram")
  expect tab.count(css(".scene .creature.old")) == 2 and tab.is_focused(css("#stage"))
  expect beads(tab, ".tree", "Holly")[0] == "Spots: spotted, and may hide plain"

  // Gus is plain, so both of his spotted parents hide that.
  tab.click("Bathe them")
  expect tab.count(css(".scene .creature.grown")) == 2 and tab.count(css(".onward")) == 0
  expect tab.is_disabled("Bathe them")
  expect beads(tab, ".tree", "Holly")[0] == "Spots: spotted, hiding plain (a debt)"

  tab.click("Rub their brows")
  expect tab.count(css(".scene .creature.newborn")) == 2
  expect tab.texts(css(".finding")) == [
    "Holly looks spotted, but has to be hiding plain.",
    "Bram looks spotted, but has to be hiding plain.",
    "Holly is hornless, hiding horned, as you knew.",
    "Bram is hornless, hiding horned, as you knew.",
  ]
}

test "the next fair has to pay the heir's debts, and its littermates'" {
  tab = open_tab("/")
  pass_fair(tab, "Holly", "Bram")
  expect tab.is_visible("Visit 2 of 2") and tab.is_focused(css("#stage"))
  expect names(tab, ".waiting") == ["Holly", "Flint", "Hugo"] and names(tab, ".vacancy") == []
  expect tab.texts(css("[data-gene=spots] .debt"))
    == ["spotted from one, plain from the other", "spotted from either"]
  expect tab.texts(css("[data-gene=spots] li small")) == ["Holly", "Flint, Hugo"]

  propose(tab, "Una", "Colt")
  expect tab.texts(css(".objection")) == [
    "Spots: Holly is spotted but owes her descendants a hidden plain, so one parent has to pass on "
      + "plain. Neither of these two can.",
  ]
}

test "a pair that fits the kits is still refused if the founders couldn't have had the heir" {
  tab = open_tab("/")
  pass_fair(tab, "Holly", "Bram")
  propose(tab, "Effie", "Cob")
  expect tab.texts(css(".objection")) == [
    "Horns: Cob would be the founders' son, and would have to be pure horned. "
      + "The founders can't hand that down.",
  ]
}

test "a gene that wasn't tended keeps its debt, and the ledger warns of it" {
  tab = open_litter("Moor", 5)
  pass_fair(tab, "Una", "Dill")

  // Nettle is horned, so hornless Ash hides that, but nobody rubs his brow.
  propose(tab, "Tansy", "Ash")
  tab.click("Bathe them")
  tab.click("Part their wool")
  expect tab.is_disabled("Rub their brows")
  tab.click(css(".onward"))
  expect beads(tab, ".tree", "Ash")[1] == "Horns: hornless, and may hide horned"
  expect tab.texts(css(".unchecked")) == ["You didn't check what Ash hides."]
  expect tab.count(css("[data-gene=horns] .unchecked")) == 1
}

test "a gene that was tended gets no warning, even if it's still open" {
  tab = open_litter("Moor", 5)
  pass_fair(tab, "Una", "Dill")
  expect beads(tab, ".tree", "Una")[0] == "Spots: spotted, and may hide plain"
  expect tab.count(css(".unchecked")) == 0
}

test "the paddock names the heir, on whichever side the line runs" {
  tab = open_tab("/")
  propose(tab, "Holly", "Bram")
  expect tab.has_text(css(".lead"), "Holly's parents will owe it")
  tend(tab)
  propose(tab, "Effie", "Colt")
  expect tab.has_text(css(".lead"), "Colt's parents will owe it")
}

// The style sheet draws the label's first letter as a capital.
test "each chore turns the season back, and the paddock says how much time is left" {
  tab = open_tab("/")
  propose(tab, "Holly", "Bram")
  expect tab.texts(css(".season")) == ["winter, and they're old"]

  tab.click("Bathe them")
  expect tab.texts(css(".season, .lead"))
    == ["autumn, and they're grown", "They're growing younger. There's time for one more chore."]

  tab.click("Rub their brows")
  expect tab.texts(css(".season, .lead")) == [
    "spring, and they're newborn",
    "They're newborn. Holly was born into this family, "
      + "and takes every hidden debt back to the next parents.",
  ]
}
