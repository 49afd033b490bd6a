// What a chore tells the player, in the paddock, the tree and the next ledger.
import test_tabs { css, open_tab }
import ../playing { beads, drawn_pair, open_litter, pass_fair, propose, store_game }
import ../rules/game { Game }
import ../rules/genes { Gene, Sex }
import ../rules/levels { Level }
import ../rules/model
import ../rules/walkthrough { Choice, take_and_tend }

with test_tabs

test "a plain founder's spotted son has to be hiding plain" {
  tab = open_litter("Meadow", 52)
  pass_fair(tab, "Greta", "Cob")
  propose(tab, "Maud", "Ezra")
  tab.click("Bathe them")
  expect tab.texts(css(".finding")) == [
    "Maud isn't certain to be hiding anything.",
    "Ezra looks spotted, but has to be hiding plain.",
  ]
  expect beads(tab, ".tree", "Ezra")[0] == "Spots: spotted, hiding plain (a debt)"
}

test "pure founders have a pure son, which leaves the debt to his mate" {
  tab = open_litter("Meadow", 82)
  pass_fair(tab, "Lark", "Quill")
  propose(tab, "Una", "Hob")
  expect drawn_pair(tab, "Hob", :horns) == ["hornless", "?"]
  tab.click("Rub their brows")
  expect tab.texts(css(".finding"))
    == ["Una looks hornless, but has to be hiding horned.", "Hob has to be pure hornless."]
  expect drawn_pair(tab, "Hob", :horns) == ["hornless", "hornless"]
  expect beads(tab, ".tree", "Hob")[1] == "Horns: pure hornless (a debt)"
}

test "the founders settle a grandson's copy, and the next ledger has it" {
  tab = open_litter("Meadow", 153)
  propose(tab, "Violet", "Dill")
  tab.click("Bathe them")
  expect tab.texts(css(".finding"))
    == ["Violet is pure spotted, as you knew.", "Dill looks spotted, but has to be hiding plain."]

  tab.click("Rub their brows")
  tab.click(css(".onward"))
  for _ in 0..2 {
    expect tab.texts(css("[data-gene=spots] .debt"))[0] == "spotted from one, plain from the other"
    expect tab.texts(css("[data-gene=spots] li small"))[0] == "Dill"
    tab.reload()
  }
}

test "a hidden coat is narrowed to just those that it could be" {
  tab = open_litter("Moor", 3)
  pass_fair(tab, "Bryony", "Colt")
  propose(tab, "Effie", "Ned")
  tab.click("Part their wool")
  expect tab.texts(css(".finding"))
    == ["Effie looks ink, but has to be hiding honey or snow.", "Ned is pure rust, as you knew."]
  expect drawn_pair(tab, "Effie", :coat) == ["ink", "honey|snow"]
}

test "a coat that may still be pure keeps its question mark, and lists only what it may hide" {
  tab = open_litter("Moor", 71)
  pass_fair(tab, "Ada", "Ezra")
  pass_fair(tab, "Tansy", "Dill")
  propose(tab, "Poppy", "Wick")
  tab.click("Part their wool")
  expect tab.texts(css(".finding"))
    == ["Poppy isn't certain to be hiding anything.", "Wick isn't certain to be hiding anything."]
  expect drawn_pair(tab, "Poppy", :coat) == ["ink", "?"]
  expect drawn_pair(tab, "Wick", :coat) == ["rust", "?"]
  expect beads(tab, ".tree", "Poppy")[3] == "Coat: ink, and may hide honey"
  expect beads(tab, ".tree", "Wick")[3] == "Coat: rust, and may hide honey or snow"
  expect tab.count(css(".finding.debt")) == 0
}

test "what a narrowed question mark may hide can be read without a mouse" {
  tab = open_litter("Moor", 71)
  pass_fair(tab, "Ada", "Ezra")
  pass_fair(tab, "Tansy", "Dill")
  propose(tab, "Poppy", "Wick")
  tab.click("Part their wool")
  expect tab.texts(css(".findings .if-so"))
    == ["If she is, it's honey.", "If he is, it's honey or snow."]
}

test "lop-eared founders reach a great-granddaughter along the X" {
  tab = open_litter("Mountain", 220)
  pass_fair(tab, "Holly", "Rufus")
  propose(tab, "Agnes", "Yew")
  tab.click("Whistle to them")
  expect tab.texts(css(".finding"))
    == ["Agnes looks perky, but has to be hiding lop.", "Yew is perky, his only copy, as you knew."]
}

test "a finding stays as it was when a later pair would settle more, until the album is finished" {
  tab = open_litter("Moor", 5)
  propose(tab, "Una", "Dill")
  tab.click("Bathe them")
  expect tab.texts(css(".finding"))[0] == "Una isn't certain to be hiding anything."
  tab.click("Rub their brows")
  tab.click(css(".onward"))

  pass_fair(tab, "Tansy", "Ash")
  expect beads(tab, ".tree", "Ash")[0] == "Spots: pure plain"
  expect beads(tab, ".tree", "Una")[0] == "Spots: spotted, and may hide plain"

  pass_fair(tab, "Poppy", "Digby")
  expect beads(tab, ".tree", "Una")[0] == "Spots: spotted, hiding plain"
}

// The copies that these words name, apart from the one that shows.
fn hidden_copies(words: Str, gene: Gene, shown: Str) -> List<Text> {
  said = words.replace(",", "").replace(".", "").words().list().map(word => "{word}")
  model.ranking(gene).filter(bead => bead != shown and said.has(bead))
}

test "the paddock prints each hidden copy that a tended bead's tooltip names, and no other" {
  set_time_limit(2m)
  var game = Game(each(Level.all), each(3, 71, 220))
  tab = open_tab("/")
  for at in 0..game.level.visits {
    take_and_tend(edit game, Choice { pair: 0, chore: u8(at + 1) })
    store_game(tab, game)
    parents = game.album[at].parents else panic("there is no pair to tend")
    for row, gene in game.visit().chores {
      printed = tab.texts(css(".findings p:nth-child({row + 1}) > span"))
      for place, sex in Sex.all {
        name = parents.of(sex).name
        shown = drawn_pair(tab, name, gene)[0]
        expect hidden_copies(printed[place], gene, shown)
          == hidden_copies(beads(tab, ".tree", name)[Int(gene)], gene, shown)
      }
    }

    game.tuck_in()
  }
}
