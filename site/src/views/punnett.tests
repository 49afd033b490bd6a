import test_tabs { BrowserTab, css, open_tab }
import ../playing {
  choose, choose_pair, drawn_beads, marks, names, offer, open_litter, pass_fair, pass_on, pencil,
  start, two_browsers,
}

with test_tabs

fn open_squares(tab: BrowserTab, doe: Str, buck: Str) {
  choose_pair(tab, doe, buck)
  tab.click("Squares")
}

fn cells(tab: BrowserTab) -> List<Text> { tab.texts(css(".square .looks")) }

fn odds(tab: BrowserTab) -> List<Text> { tab.texts(css(".odds")) }

// The beads that are drawn down the side, and then across the top.
fn edges(tab: BrowserTab) -> List<Text> {
  places = [
    "tbody tr:first-child th",
    "tbody tr:last-child th",
    "thead th:nth-child(2)",
    "thead th:last-child",
  ]
  places.flat_map(place => drawn_beads(tab, [".square {place} .slot .bead"]))
}

// The two beads that are drawn in each cell.
fn pairs(tab: BrowserTab) -> List<Text> {
  List.filled_by(4, at => {
    pair = ".square tbody tr:nth-child({at / 2 + 1}) td:nth-of-type({at % 2 + 1}) .pair"
    drawn_beads(tab, ["{pair} > :first-child .bead", "{pair} > :last-child .bead"]).join(" ")
  })
}

fn kits(tab: BrowserTab) -> List<Text> {
  names(tab, ".squares .kits").map(name => {
    gene = ".squares .kits [data-name={name}] .gene"
    "{name} {drawn_beads(tab, ["{gene} > .bead", "{gene} .second > .bead"]).join(" ")}"
  })
}

test "a square follows the pair's marks, and gives the odds once each cell has one look" {
  tab = open_tab("/")
  choose(tab, "Holly")
  expect not tab.is_visible("Squares")
  open_squares(tab, "Holly", "Bram")
  expect tab.texts(css("[role=tab]")) == ["Spots", "Horns", "Fleece"]
  expect names(tab, ".square tbody") == ["Holly", "Holly"]
  expect cells(tab) == ["spotted", "spotted", "spotted", "spotted or plain"] and odds(tab) == []
  expect kits(tab) == ["Nell spotted ?", "Gwen spotted ?", "Digby spotted ?", "Gus plain plain"]
  expect tab.count(css(".squares .kits button")) == 0

  pencil(tab, "Holly", :spots, "plain", within: ".square")
  expect cells(tab) == ["spotted", "spotted", "spotted", "spotted or plain"] and odds(tab) == []
  expect edges(tab) == ["spotted", "plain", "spotted", "?"]
  expect pairs(tab) == ["spotted spotted", "spotted ?", "plain spotted", "plain ?"]
  expect tab.count(css(".square [aria-label='penciled plain'] .penciled")) == 3

  pencil(tab, "Bram", :spots, "plain", within: ".square")
  expect cells(tab) == ["spotted", "spotted", "spotted", "plain"]
  expect odds(tab) == ["3 in 4 spotted, 1 in 4 plain"]
  tab.click("Fleece")
  expect odds(tab) == ["2 in 4 curly, 2 in 4 wavy"] and kits(tab)[0] == "Nell curly straight"
  tab.click("Close")
  expect marks(tab, ".pen") == ["Holly plain", "Bram plain"]
  expect names(tab, ".vacancy") == ["Holly", "Bram"] and tab.stored(:local, "game") is none
}

test "a square is the same for a pair that's been refused, and never says that a kit doesn't fit" {
  tab = open_tab("/")
  open_squares(tab, "Ada", "Bram")
  expect odds(tab) == ["4 in 4 spotted"] and offer(tab, "Ada", :spots, within: ".square") == []
  pencil(tab, "Bram", :spots, "plain", within: ".square")
  expect odds(tab) == ["4 in 4 spotted"]
  (sheet, beside) = (tab.texts(css(".squares")), tab.texts(css(".squares .kits")))
  tab.press("escape")
  tab.click("Propose this pair")
  tab.click("Squares")
  expect tab.count(css(".objection")) == 1 and tab.texts(css(".squares")) == sheet

  tab.click("Close")
  open_squares(tab, "Holly", "Bram")
  expect tab.texts(css(".squares .kits")) == beside
}

test "the Mountain's squares rank the coats, and tell daughters from sons" {
  tab = open_litter("Mountain", 161)
  open_squares(tab, "Bryony", "Dill")
  tab.click("Coat")
  expect offer(tab, "Bryony", :coat, within: ".square") == ["rust", "honey", "snow"]
  expect cells(tab) == ["ink", "ink or rust", "ink", "ink, rust, honey or snow"]
  pencil(tab, "Bryony", :coat, "honey", within: ".square")
  pencil(tab, "Dill", :coat, "snow", within: ".square")
  expect edges(tab) == ["rust", "honey", "ink", "snow"]
  expect cells(tab) == ["ink", "rust", "ink", "honey"]
  expect odds(tab) == ["2 in 4 ink, 1 in 4 rust, 1 in 4 honey"]

  tab.click("Ears")
  expect cells(tab) == ["perky daughter", "perky son", "perky or lop daughter", "perky or lop son"]
  expect odds(tab) == [] and offer(tab, "Dill", :ears, within: ".square") == []
  pencil(tab, "Bryony", :ears, "lop", within: ".square")
  expect odds(tab)
    == ["1 in 4 perky daughter, 1 in 4 lop daughter, 1 in 4 perky son, 1 in 4 lop son"]
}

test "the heir stands beside the square, with its mark and its findings" {
  tab = open_litter("Mountain", 161)
  pencil(tab, "Dill", :spots, "plain")
  pass_fair(tab, "Bryony", "Dill", "Part their wool", "Whistle to them")
  open_squares(tab, "Yarrow", "Linus")
  expect kits(tab) == ["Dill spotted plain", "Monty spotted ?", "Lark plain plain"]
  expect tab.count(css(".squares .kits [data-name=Dill] .penciled")) == 1
  tab.click("Coat")
  expect kits(tab) == ["Dill ink honey|snow", "Monty ink ?", "Lark ink ?"]
  expect offer(tab, "Dill", :coat, within: ".squares") == ["honey", "snow"]
}

test "the squares close when another tab has moved on, and stay closed for the next pair" {
  (sleeper, awake) = two_browsers()
  start(awake, "Mountain", 161)
  pass_on(sleeper, awake, true)
  open_squares(sleeper, "Mabel", "Pip")
  sleeper.click("Ears")
  start(awake, "Meadow", 161)
  is_heard = each(true, false)
  pass_on(sleeper, awake, is_heard)
  if not is_heard { pencil(sleeper, "Mabel", :ears, "lop", within: ".square") }
  for name in ["Holly", "Bram"] { choose(sleeper, name) }
  expect sleeper.count(css("dialog")) == 0 and marks(sleeper, ".pen") == []
}

test "on a phone, each gene's square and kits fit on one screen" {
  set_time_limit(2m)
  tab = open_tab("/")
  tab.resize(390, 600)
  start(tab, "Mountain", 161)
  pencil(tab, "Bryony", :ears, "lop")
  open_squares(tab, "Bryony", "Dill")
  for gene in ["Spots", "Horns", "Fleece", "Coat", "Ears"] {
    tab.click(gene)
    expect not tab.overflows_horizontally(css(".squares"))
    expect not tab.bounding_box(css(".square")).overlaps(tab.bounding_box(css(".squares .kits")))
    for box in tab.bounding_boxes(css(".squares, .square, .squares .kits, .summary, [role=tab]")) {
      expect box.x >= 0.0 and box.x + box.width <= 390.0
      expect box.y >= 0.0 and box.y + box.height <= 600.0
    }
  }
}
