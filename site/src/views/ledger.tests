import test_tabs { css, open_tab }
import ../playing { beads, drawn_beads, names, open_litter, pass_fair, propose }

with test_tabs

test "the ledger lists what each kit is owed" {
  tab = open_tab("/")
  expect tab.texts(css(".ledger .debt")) == [
    "spotted from either",
    "plain from both",
    "horned from both",
    "hornless from either",
    "curly from one, straight from the other",
    "curly from both",
  ]
  expect tab.texts(css(".ledger li small"))
    == ["Nell, Gwen, Digby", "Gus", "Nell", "Gwen, Digby, Gus", "Nell, Gwen", "Digby, Gus"]
}

test "each of the ledger's headings says how its gene is inherited" {
  tab = open_litter("Mountain", 161)
  expect tab.texts(css(".ledger h3 small")) == [
    "Spotted hides plain",
    "Hornless hides horned",
    "One of each is wavy",
    "Darker hides paler",
    "Perky hides lop",
  ]
}

test "the ledger's beads are the ones that its words name" {
  tab = open_tab("/")
  drawn = [1, 2].map(at => "[data-gene=fleece] li:first-child .bead:nth-child({at})")
  expect drawn_beads(tab, [drawn[0], drawn[1]]) == ["curly", "straight"]
  expect tab.count(css("[data-gene=horns] li:first-child .bead.horned")) == 2
  expect tab.count(css("[data-gene=horns] li:last-child .bead")) == 1
}

test "the next fair has to pay the heir's debts, and its littermates'" {
  tab = open_tab("/")
  pass_fair(tab, "Holly", "Bram")
  expect tab.is_visible("Visit 2 of 2") and tab.is_focused(css("#stage"))
  expect names(tab, ".waiting") == ["Holly", "Flint", "Hugo"] and names(tab, ".vacancy") == []
  expect tab.texts(css("[data-gene=spots] .debt"))
    == ["spotted from one, plain from the other", "spotted from either"]
  expect tab.texts(css("[data-gene=spots] li small")) == ["Holly", "Flint, Hugo"]

  propose(tab, "Una", "Colt")
  expect tab.texts(css(".objection")) == [
    "Spots: Holly is spotted but owes her descendants a hidden plain, so one parent has to pass on "
      + "plain. Neither of these two can.",
  ]
}

test "a gene that wasn't tended keeps its debt, and the ledger warns of it" {
  tab = open_litter("Moor", 5)
  pass_fair(tab, "Una", "Dill")

  // Nettle is horned, so hornless Ash hides that, but nobody rubs his brow.
  propose(tab, "Tansy", "Ash")
  tab.click("Bathe them")
  tab.click("Part their wool")
  expect tab.is_disabled("Rub their brows")
  tab.click(css(".onward"))
  expect beads(tab, ".tree", "Ash")[1] == "Horns: hornless, and may hide horned"
  expect tab.texts(css(".unchecked")) == ["You didn't check what Ash hides."]
  expect tab.count(css("[data-gene=horns] .unchecked")) == 1
}

test "a gene that was tended gets no warning, even if it's still open" {
  tab = open_litter("Moor", 5)
  pass_fair(tab, "Una", "Dill")
  expect beads(tab, ".tree", "Una")[0] == "Spots: spotted, and may hide plain"
  expect tab.count(css(".unchecked")) == 0
}
