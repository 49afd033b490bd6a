import test_tabs { BrowserTab, css, open_tab, wait }
import ../playing {
  beads, choose, drawing, drawn_pair, finish_first_puzzle, open_litter, pass_fair, propose,
}

with test_tabs

fn branches(tab: BrowserTab, row: Int) -> Text? {
  tab.attribute(css(".branches:nth-of-type({row}) path"), "d")
}

test "each kit is drawn as its beads say" {
  tab = open_tab("/")
  expect drawing(tab, ".tree", "Nell") == "spotted horned wavy"
  expect drawing(tab, ".tree", "Gus") == "curly"
  expect beads(tab, ".tree", "Nell") == [
    "Spots: spotted, and may hide plain",
    "Horns: pure horned",
    "Fleece: wavy, from curly and straight",
  ]
  expect tab.count(css("[data-name=Nell] .bead.horned")) == 2
  expect tab.count(css("[data-name=Nell] .bead.unknown")) == 1
  expect beads(tab, ".tree", "Finn")[0] == "Spots: spotted, hiding plain (on papers)"
}

test "the branches run from each couple to their own kits" {
  tab = open_tab("/")
  expect branches(tab, 1) == "M4 0v1M3 1H4M3 1v1" and branches(tab, 2) == "M2 0v1M2 1H5M5 1v1"

  finish_first_puzzle(tab)
  expect branches(tab, 1) == "M4 0v1M3 1H7M3 1v1M5 1v1M7 1v1"
  expect branches(tab, 2) == "M2 0v1M1 1H5M1 1v1M3 1v1M5 1v1"
  expect branches(tab, 3) == "M6 0v1M1 1H7M1 1v1M3 1v1M5 1v1M7 1v1"
}

test "an heir stands beside its littermates, and its mate on the outside" {
  tab = open_tab("/")
  finish_first_puzzle(tab)
  for row in [["Effie", "Colt", "Rufus", "Tam"], ["Flint", "Hugo", "Holly", "Bram"]] {
    lefts = row.map(name => tab.bounding_box(css(".tree [data-name={name}]")).x)
    expect lefts == lefts.sorted()
  }
}

test "each generation is named for what it is to the first litter" {
  tab = open_litter("Mountain", 7)
  expect tab.texts(css(".caption b")) == [
    "The founders",
    "The great-great-grandparents",
    "The great-grandparents",
    "The grandparents",
    "The parents",
  ]
  expect tab.has_text(css(".tree"), "The mother has to be the founders' great-great-granddaughter.")
}

test "the bead that shows is on top, and a debt of either of two coats is drawn as both" {
  tab = open_litter("Moor", 6)
  expect drawn_pair(tab, "Nettle", :coat) == ["ink", "rust"]

  // Sorrel is honey, so each ink parent hides honey or snow.
  propose(tab, "Bryony", "Zeb")
  expect drawn_pair(tab, "Bryony", :coat) == ["ink", "?"]
  tab.click("Part their wool")
  expect drawn_pair(tab, "Bryony", :coat) == ["ink", "honey|snow"]
}

// The founders' frame is the thickest, at 3 pixels, and a ring adds 2 to its bead.
test "five beads and their rings stand clear of every card's frame" {
  set_time_limit(2m)
  tab = open_litter("Mountain", 161)
  pass_fair(tab, "Bryony", "Dill", "Part their wool", "Whistle to them")
  for name in ["Yarrow", "Linus"] { choose(tab, name) }
  wait(1s)

  for width in [360, 390, 960, 1280] {
    tab.resize(width, 800)
    for (kind, frame) in [(".framed", 3.0), (".vacancy", 2.0), (":not(.framed, .vacancy)", 1.0)] {
      firsts = tab.bounding_boxes(css(".place{kind} .gene:first-child"))
      lasts = tab.bounding_boxes(css(".place{kind} .gene:last-child"))
      for at, card in tab.bounding_boxes(css(".place{kind}")) {
        expect firsts[at].x - card.x >= frame + 4.5
        expect card.x + card.width - lasts[at].x - lasts[at].width >= frame + 4.5
      }
    }
  }
}
