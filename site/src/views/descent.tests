// What the page says of how an heir descends from the founders.
import test_tabs { BrowserTab, css, open_tab }
import ../playing { propose, start, tend }

with test_tabs

const cannot = "The founders can't hand that down."

fn accept(tab: BrowserTab, doe: Str, buck: Str) {
  propose(tab, doe, buck)
  tend(tab)
}

// The tree's caption for the generation that's being chosen or tended.
fn caption(tab: BrowserTab) -> Text {
  said = tab.texts(css(".caption")).last() else panic("the tree has no caption")
  said.cut_text("parents ").1 else panic("the last caption is the founders'")
}

test "a grandson is said to be a daughter's son, before the founders refuse him on ears" {
  set_time_limit(2m)
  tab = open_tab("/")
  tab.resize(390, 844)
  start(tab, "Mountain", 5)
  accept(tab, "Opal", "Gus")
  accept(tab, "Rue", "Hob")
  rule = "The father has to be the founders' grandson (their daughter's son)."
  expect caption(tab) == rule and tab.texts(css(".founders p")) == [rule]
  expect not tab.overflows_horizontally(css("html, .founders, .founders p, .caption"))

  propose(tab, "Wren", "Digby")
  expect tab.texts(css(".objection")) == [
    "Ears: Digby would be the founders' grandson (their daughter's son), "
      + "and would have to be perky. {cannot}",
  ]

  accept(tab, "Wren", "Teasel")
  expect caption(tab) == "The mother has to be the founders' daughter."
}

test "a granddaughter who's refused on ears is said to be a son's daughter" {
  tab = open_tab("/")
  start(tab, "Mountain", 122)
  accept(tab, "Pearl", "Ezra")
  accept(tab, "Ivy", "Colt")
  propose(tab, "Bess", "Cob")
  expect tab.texts(css(".objection")) == [
    "Ears: Bess would be the founders' granddaughter (their son's daughter), "
      + "and would have to be pure lop. {cannot}",
  ]
}

test "a great-granddaughter's descent is spelled out, and a further heir's isn't" {
  set_time_limit(2m)
  tab = open_tab("/")
  start(tab, "Mountain", 172)
  expect caption(tab) == "The father has to be the founders' great-great-grandson."
  accept(tab, "Una", "Bram")
  expect caption(tab)
    == "The mother has to be the founders' great-granddaughter (their daughter's son's daughter)."

  for width in [360, 390] {
    tab.resize(width, 844)
    expect not tab.overflows_horizontally(css("html, .founders, .founders p, .caption"))
  }
}

test "a refusal on another gene keeps its plain words" {
  tab = open_tab("/")
  start(tab, "Mountain", 4)
  accept(tab, "Una", "Alder")
  accept(tab, "Fern", "Rufus")
  expect caption(tab) == "The mother has to be the founders' granddaughter (their son's daughter)."
  propose(tab, "Gwen", "Jasper")
  expect tab.texts(css(".objection")) == [
    "Horns: Gwen would be the founders' granddaughter, and would have to be pure horned. {cannot}",
  ]
}

test "the field guide says that the line alternates, and why that matters for ears" {
  tab = open_tab("/")
  tab.click("Field guide")
  expect tab.has_text(css(".guide"), "alternates between does and bucks")
  expect tab.has_text(css(".guide"), "That matters for ears")
}
