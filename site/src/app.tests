import test_tabs { css, open_tab }
import ./playing { beads, drawing, names }

with test_tabs

test "the page opens on a litter and the founders, with nobody in between" {
  tab = open_tab("/")
  expect names(tab, ".tree") == ["Agnes", "Finn", "Nell", "Gwen", "Digby", "Gus"]
  expect tab.count(css(".unmet")) == 2 and tab.count(css(".vacancy")) == 2
  expect tab.has_text(css(".tree"), "The mother has to be the founders' granddaughter.")
}

test "each kit is drawn as its beads say" {
  tab = open_tab("/")
  expect drawing(tab, ".tree", "Nell") == "spotted horned wavy"
  expect drawing(tab, ".tree", "Gus") == "curly"
  expect beads(tab, ".tree", "Nell") == [
    "Spots: spotted, and may hide plain",
    "Horns: pure horned",
    "Fleece: wavy, from curly and straight",
  ]
  expect tab.count(css("[data-name=Nell] .bead.horned")) == 2
  expect tab.count(css("[data-name=Nell] .bead.unknown")) == 1
  expect beads(tab, ".tree", "Finn")[0] == "Spots: spotted, hiding plain (on papers)"
}
