// Refusals by the founders, and what the page says of how an heir descends from them.
import test_tabs { BrowserTab, css, open_tab }
import ../playing { open_litter, pass_fair, propose, start, store_game }
import ../rules/genes { Sex }
import ../rules/levels { Level }
import ../rules/model { handed_down, some_founders_object }
import ../rules/walkthrough { first_with_line, moments }

with test_tabs

const cannot = "The founders can't hand that down."

// The tree's caption for the generation that's being chosen or tended.
fn caption(tab: BrowserTab) -> Text {
  said = tab.texts(css(".caption")).last() else panic("the tree has no caption")
  said.cut_text("parents ").1 else panic("the last caption is the founders'")
}

test "a pair that fits the kits is still refused if the founders couldn't have had the heir" {
  tab = open_tab("/")
  pass_fair(tab, "Holly", "Bram")
  propose(tab, "Effie", "Cob")
  expect tab.texts(css(".objection")) == [
    "Horns: Cob would be the founders' son, and would have to be pure horned. "
      + "The founders can't hand that down.",
  ]
}

test "the founders are repeated at the fair once they can rule anyone out" {
  tab = open_tab("/")
  tab.resize(390, 800)
  start(tab, "Moor", 5)
  expect tab.count(css(".founders")) == 0
  pass_fair(tab, "Una", "Dill")
  expect tab.texts(css(".founders p")) == ["The father has to be the founders' grandson."]
  expect tab.texts(css(".founders b")) == ["Cicely", "Sage"]
}

test "the founders are repeated when their ears can rule out a great-granddaughter" {
  tab = open_tab("/")
  tab.resize(390, 800)
  start(tab, "Mountain", 172)
  pass_fair(tab, "Una", "Bram")
  propose(tab, "Zinnia", "Rowan")
  expect tab.texts(css(".objection")) == [
    "Ears: Zinnia would be the founders' great-granddaughter (their daughter's son's daughter), "
      + "and would have to be pure lop. The founders can't hand that down.",
  ]
  expect tab.texts(css(".founders p"))
    == ["The mother has to be the founders' great-granddaughter (their daughter's son's daughter)."]
}

test "a grandson is said to be a daughter's son, before the founders refuse him on ears" {
  set_time_limit(2m)
  tab = open_tab("/")
  tab.resize(390, 844)
  start(tab, "Mountain", 5)
  pass_fair(tab, "Opal", "Gus")
  pass_fair(tab, "Rue", "Hob")
  rule = "The father has to be the founders' grandson (their daughter's son)."
  expect caption(tab) == rule and tab.texts(css(".founders p")) == [rule]
  expect not tab.overflows_horizontally(css("html, .founders, .founders p, .caption"))

  propose(tab, "Wren", "Digby")
  expect tab.texts(css(".objection")) == [
    "Ears: Digby would be the founders' grandson (their daughter's son), "
      + "and would have to be perky. {cannot}",
  ]

  pass_fair(tab, "Wren", "Teasel")
  expect caption(tab) == "The mother has to be the founders' daughter."
}

test "a granddaughter who's refused on ears is said to be a son's daughter" {
  tab = open_litter("Mountain", 122)
  pass_fair(tab, "Pearl", "Ezra")
  pass_fair(tab, "Ivy", "Colt")
  propose(tab, "Bess", "Cob")
  expect tab.texts(css(".objection")) == [
    "Ears: Bess would be the founders' granddaughter (their son's daughter), "
      + "and would have to be pure lop. {cannot}",
  ]
}

test "a great-granddaughter's descent is spelled out, and a further heir's isn't" {
  set_time_limit(2m)
  tab = open_litter("Mountain", 172)
  expect caption(tab) == "The father has to be the founders' great-great-grandson."
  pass_fair(tab, "Una", "Bram")
  expect caption(tab)
    == "The mother has to be the founders' great-granddaughter (their daughter's son's daughter)."

  for width in [360, 390] {
    tab.resize(width, 844)
    expect not tab.overflows_horizontally(css("html, .founders, .founders p, .caption"))
  }
}

test "a refusal on another gene keeps its plain words" {
  tab = open_litter("Mountain", 4)
  pass_fair(tab, "Una", "Alder")
  pass_fair(tab, "Fern", "Rufus")
  expect caption(tab) == "The mother has to be the founders' granddaughter (their son's daughter)."
  propose(tab, "Gwen", "Jasper")
  expect tab.texts(css(".objection")) == [
    "Horns: Gwen would be the founders' granddaughter, and would have to be pure horned. {cannot}",
  ]
}

// Every descent that a reader could take a caption to mean.
fn descents_meant(said: Str) -> List<List<Sex>> {
  (kin, way) = said.cut_text(" (their ")
  if way is some(steps) {
    downward =
      steps.words().list().map(step => if step.starts_with("son") { Sex.buck } else { :doe })
    return [downward.reversed()]
  }

  var meant: List<List<Sex>> = [[if kin.contains("daughter") { :doe } else { :buck }]]
  for part in kin.split('-') {
    if part.contains("great") or part.contains("grand") {
      meant = meant.flat_map(descent => [descent + [Sex.doe], descent + [Sex.buck]])
    }
  }

  meant
}

test "however a caption is read, the founders rule out the same heirs as they really do" {
  set_time_limit(2m)
  level = each(Level.all)
  tab = open_tab("/")
  tab.resize(390, 844)
  for game in moments(first_with_line(level, each(Sex.all))) {
    if game.stage != :choosing or not game.visit().refused.is_empty() { continue }
    store_game(tab, game)
    said = caption(tab)
    real = model.descent_in(game.album, game.at())
    expect descents_meant(said).has(real)

    for gene in level.genes() {
      truth = handed_down(real, gene)
      expect descents_meant(said).all(descent => handed_down(descent, gene) == truth)
      if some_founders_object(real, gene) { expect tab.texts(css(".founders p")) == [said] }
    }

    // The way is only spelled out where it matters.
    is_needed = level == :mountain
      and descents_meant(said.cut_text(" (").0)
        .any(descent => handed_down(descent, :ears) != handed_down(real, :ears))

    expect said.has('(') == is_needed
  }
}
