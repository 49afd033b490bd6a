import test_tabs { css, open_tab }
import ./playing { beads, drawing, finish_first_puzzle, names, play_through, propose, start }

with test_tabs

test "the page opens on a litter and the founders, with nobody in between" {
  tab = open_tab("/")
  expect names(tab, ".tree") == ["Agnes", "Finn", "Nell", "Gwen", "Digby", "Gus"]
  expect tab.count(css(".unmet")) == 2 and tab.count(css(".vacancy")) == 2
  expect tab.has_text(css(".tree"), "The mother has to be the founders' granddaughter.")
}

test "each kit is drawn as its beads say" {
  tab = open_tab("/")
  expect drawing(tab, ".tree", "Nell") == "spotted horned wavy"
  expect drawing(tab, ".tree", "Gus") == "curly"
  expect beads(tab, ".tree", "Nell") == [
    "Spots: spotted, and may hide plain",
    "Horns: pure horned",
    "Fleece: wavy, from curly and straight",
  ]
  expect tab.count(css("[data-name=Nell] .bead.horned")) == 2
  expect tab.count(css("[data-name=Nell] .bead.unknown")) == 1
  expect beads(tab, ".tree", "Finn")[0] == "Spots: spotted, hiding plain (on papers)"
}

test "the field guide shows how every gene looks" {
  tab = open_tab("/")
  tab.click("Field guide")
  expect tab.texts(css(".guide figcaption")).join(" ")
    == "spotted spotted plain hornless hornless horned curly wavy straight ink rust honey snow "
      + "perky-eared lop-eared perky-eared lop-eared"
  expect tab.count(css(".guide .creature.ink")) == 1
    and tab.count(css(".guide .creature.snow")) == 1
  expect tab.count(css(".guide figure:nth-of-type(odd) .creature .perky")) == 4
  expect tab.count(css(".guide figure:nth-of-type(even) .creature .lop")) == 4
  tab.click("Close")
  expect tab.count(css(".guide")) == 0
}

test "the field guide explains the pencil and the squares" {
  tab = open_tab("/")
  tab.click("Field guide")
  expect tab.texts(css(".guide .tool b")) == ["Pencil.", "Squares."]
  expect tab.texts(css(".guide .key li:has(.penciled)")) == ["Penciled in, as your own guess."]
}

test "clicking about at random never breaks the page" {
  set_time_limit(2m)
  tab = open_tab("/")
  stage = each(0..4)
  if stage == 1 { propose(tab, "Holly", "Bram") }
  if stage == 2 { finish_first_puzzle(tab) }
  if stage == 3 {
    propose(tab, "Bess", "Bram")
    tab.click("Squares")
  }

  tab.run_random_steps(30)
  expect tab.count(css(".tree")) == 1
}

test "every stage of the largest puzzle fits a phone" {
  set_time_limit(2m)
  tab = open_tab("/")
  tab.resize(360, 740)
  start(tab, "Mountain", 7)
  expect not tab.overflows_horizontally(css("html"))
  expect not tab.overflows_horizontally(css(".stall:first-child:has(.doe)"))
  play_through(tab, :mountain, 7)
  expect not tab.overflows_horizontally(css("html"))
}
