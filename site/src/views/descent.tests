// What the page says of how an heir descends from the founders.
import json
import test_tabs { BrowserTab, css, open_tab }
import ../playing { propose, start, tend }
import ../rules/game { Game }
import ../rules/genes { Gene, Sex }
import ../rules/levels { Level }
import ../rules/model { Animal, Beads, Page, all_beads }
import ../rules/walkthrough { moments }

with test_tabs

const cannot = "The founders can't hand that down."

fn accept(tab: BrowserTab, doe: Str, buck: Str) {
  propose(tab, doe, buck)
  tend(tab)
}

// The tree's caption for the generation that's being chosen or tended.
fn caption(tab: BrowserTab) -> Text {
  said = tab.texts(css(".caption")).last() else panic("the tree has no caption")
  said.cut_text("parents ").1 else panic("the last caption is the founders'")
}

test "a grandson is said to be a daughter's son, before the founders refuse him on ears" {
  set_time_limit(2m)
  tab = open_tab("/")
  tab.resize(390, 844)
  start(tab, "Mountain", 5)
  accept(tab, "Opal", "Gus")
  accept(tab, "Rue", "Hob")
  rule = "The father has to be the founders' grandson (their daughter's son)."
  expect caption(tab) == rule and tab.texts(css(".founders p")) == [rule]
  expect not tab.overflows_horizontally(css("html, .founders, .founders p, .caption"))

  propose(tab, "Wren", "Digby")
  expect tab.texts(css(".objection")) == [
    "Ears: Digby would be the founders' grandson (their daughter's son), "
      + "and would have to be perky. {cannot}",
  ]

  accept(tab, "Wren", "Teasel")
  expect caption(tab) == "The mother has to be the founders' daughter."
}

test "a granddaughter who's refused on ears is said to be a son's daughter" {
  tab = open_tab("/")
  start(tab, "Mountain", 122)
  accept(tab, "Pearl", "Ezra")
  accept(tab, "Ivy", "Colt")
  propose(tab, "Bess", "Cob")
  expect tab.texts(css(".objection")) == [
    "Ears: Bess would be the founders' granddaughter (their son's daughter), "
      + "and would have to be pure lop. {cannot}",
  ]
}

test "a great-granddaughter's descent is spelled out, and a further heir's isn't" {
  set_time_limit(2m)
  tab = open_tab("/")
  start(tab, "Mountain", 172)
  expect caption(tab) == "The father has to be the founders' great-great-grandson."
  accept(tab, "Una", "Bram")
  expect caption(tab)
    == "The mother has to be the founders' great-granddaughter (their daughter's son's daughter)."

  for width in [360, 390] {
    tab.resize(width, 844)
    expect not tab.overflows_horizontally(css("html, .founders, .founders p, .caption"))
  }
}

test "a refusal on another gene keeps its plain words" {
  tab = open_tab("/")
  start(tab, "Mountain", 4)
  accept(tab, "Una", "Alder")
  accept(tab, "Fern", "Rufus")
  expect caption(tab) == "The mother has to be the founders' granddaughter (their son's daughter)."
  propose(tab, "Gwen", "Jasper")
  expect tab.texts(css(".objection")) == [
    "Horns: Gwen would be the founders' granddaughter, and would have to be pure horned. {cannot}",
  ]
}

test "the field guide says that the line alternates, and why that matters for ears" {
  tab = open_tab("/")
  tab.click("Field guide")
  expect tab.has_text(css(".guide"), "alternates between does and bucks")
  expect tab.has_text(css(".guide"), "That matters for ears")
}

// Every line that a reader could take a caption to mean, as the sexes from the heir upward.
fn lines_meant(said: Str) -> List<List<Sex>> {
  (kin, way) = said.cut_text(" (their ")
  if way is some(steps) {
    sexes = steps.words().list().map(step => if step.starts_with("son") { Sex.buck } else { :doe })
    return [sexes.reversed()]
  }

  var lines: List<List<Sex>> = [[if kin.contains("daughter") { :doe } else { :buck }]]
  for part in kin.split('-') {
    if part.contains("great") or part.contains("grand") {
      lines = lines.flat_map(line => [line + [Sex.doe], line + [Sex.buck]])
    }
  }

  lines
}

// The beads that the model lets each possible pair of founders hand down this line to its heir.
fn handed_down(line: [Sex], gene: Gene) -> List<List<Beads>> {
  anyone = Sex.all.map(sex => Animal { name: "Anyone", sex, options: all_beads(gene, sex) })
  unmet = Page { mother: anyone[0], father: anyone[1], kits: [], line: :doe }
  anyone[0].options.flat_map(mother => anyone[1].options.map(father => {
    var founders = copy unmet
    (founders.mother.options, founders.father.options) = ([mother], [father])
    model.possible(line.map(sex => Page { ..unmet, line: sex }) + [founders], 0, line[0])
  }))
}

test "however a caption is read, the founders rule out the same heirs as they really do" {
  set_time_limit(2m)
  (level, side) = (each(Level.all), each(Sex.all))
  var first = Game(level, 1)
  while first.album[0].line != side { first = Game(level, first.number + 1) }

  tab = open_tab("/")
  tab.resize(390, 844)
  for game in moments(first) {
    if game.stage != :choosing or not game.visit().refused.is_empty() { continue }
    tab.store(:local, "game", json.encode(game))
    said = caption(tab)
    real: List<Sex> = game.album[game.at()..level.visits].map(generation => generation.line)
    expect lines_meant(said).has(real)

    for gene in level.genes() {
      truth = handed_down(real, gene)
      expect lines_meant(said).all(line => handed_down(line, gene) == truth)
      if truth.any(beads => beads != all_beads(gene, real[0])) {
        expect tab.texts(css(".founders p")) == [said]
      }
    }

    // The way is only spelled out where it matters.
    is_needed = level == :mountain and lines_meant(said.cut_text(" (").0)
      .any(line => { handed_down(line, :ears) != handed_down(real, :ears) })

    expect said.has('(') == is_needed
  }
}
