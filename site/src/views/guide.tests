import test_tabs { css, open_tab }

with test_tabs

test "the field guide shows how every gene looks" {
  tab = open_tab("/")
  tab.click("Field guide")
  expect tab.texts(css(".guide figcaption")).join(" ")
    == "spotted spotted plain hornless hornless horned curly wavy straight ink rust honey snow "
      + "perky-eared lop-eared perky-eared lop-eared"
  expect tab.count(css(".guide .creature.ink")) == 1
    and tab.count(css(".guide .creature.snow")) == 1
  expect tab.count(css(".guide figure:nth-of-type(odd) .creature .perky")) == 4
  expect tab.count(css(".guide figure:nth-of-type(even) .creature .lop")) == 4
  tab.click("Close")
  expect tab.count(css(".guide")) == 0
}

test "the field guide explains the pencil and the squares" {
  tab = open_tab("/")
  tab.click("Field guide")
  expect tab.texts(css(".guide .tool b")) == ["Pencil.", "Squares."]
  expect tab.texts(css(".guide .key li:has(.penciled)")) == ["Penciled in, as your own guess."]
}

test "the field guide says that the line alternates, and why that matters for ears" {
  tab = open_tab("/")
  tab.click("Field guide")
  expect tab.has_text(css(".guide"), "alternates between does and bucks")
  expect tab.has_text(css(".guide"), "That matters for ears")
}
