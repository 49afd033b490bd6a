import test_tabs { css, open_tab }
import ./playing { beads, choose, finish_first_puzzle, names, play_through, propose, start }

with test_tabs

test "the page opens on a litter and the founders, with nobody in between" {
  tab = open_tab("/")
  expect names(tab, ".tree") == ["Agnes", "Finn", "Nell", "Gwen", "Digby", "Gus"]
  expect tab.count(css(".unmet")) == 2 and tab.count(css(".vacancy")) == 2
  expect tab.has_text(css(".tree"), "The mother has to be the founders' granddaughter.")
}

test "the example in README.md plays just as it's shown" {
  tab = open_tab("/")
  expect tab.is_visible("Meadow, litter 161")
  debts =
    tab.texts(css(".ledger li .debt, .ledger li small")).chunks(2).map(line => line.join(": "))
  expect debts.has("plain from both: Gus") and debts.has("horned from both: Nell")
  expect debts.has("curly from one, straight from the other: Nell, Gwen")

  (spotted, hornless) = ("spotted, and may hide plain", "hornless, and may hide horned")
  (carrier, wavy) = ("hornless, hiding horned (on papers)", "wavy, from curly and straight")
  for (name, spots, horns, fleece) in [
    ("Ada", "pure spotted (on papers)", hornless, wavy),
    ("Bess", "spotted, hiding plain (on papers)", hornless, "pure curly"),
    ("Holly", spotted, carrier, wavy),
    ("Bram", spotted, carrier, "pure curly"),
    ("Dill", "pure spotted (on papers)", hornless, wavy),
    ("Elm", "pure plain", "pure hornless (on papers)", "pure curly"),
  ] {
    expect beads(tab, ".pen", name) == ["Spots: {spots}", "Horns: {horns}", "Fleece: {fleece}"]
  }

  propose(tab, "Ada", "Bram")
  expect tab.texts(css(".verdict p")) == [
    "Ada and Bram can't be the parents.",
    "Spots: Gus is plain, so his mother has to pass on plain. Ada can only give spotted.",
  ]

  choose(tab, "Holly")
  tab.click("Propose this pair")
  expect tab.is_visible("Holly and Bram fit the family")
  tab.click("Bathe them")
  expect tab.is_visible("Holly looks spotted, but has to be hiding plain.")
  tab.click("Rub their brows")
  tab.click("Tuck them in, and go to the next fair")
  expect tab.texts(css("[data-gene=spots] li:first-child :is(.debt, small)"))
    == ["spotted from one, plain from the other", "Holly"]
}

test "clicking about at random never breaks the page" {
  set_time_limit(2m)
  tab = open_tab("/")
  stage = each(0..4)
  if stage == 1 { propose(tab, "Holly", "Bram") }
  if stage == 2 { finish_first_puzzle(tab) }
  if stage == 3 {
    propose(tab, "Bess", "Bram")
    tab.click("Squares")
  }

  tab.run_random_steps(30)
  expect tab.count(css(".tree")) == 1
}

test "every stage of the largest puzzle fits a phone" {
  set_time_limit(2m)
  tab = open_tab("/")
  tab.resize(360, 740)
  start(tab, "Mountain", 7)
  expect not tab.overflows_horizontally(css("html"))
  expect not tab.overflows_horizontally(css(".stall:first-child:has(.doe)"))
  play_through(tab, :mountain, 7)
  expect not tab.overflows_horizontally(css("html"))
}
