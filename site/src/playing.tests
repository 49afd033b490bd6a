// What the page tests share: opening a tab, playing in it, reading what it shows, and its storage.
//
// A new browser opens on the first puzzle, Meadow 161, so most tests play that:
//
//   Founders    Agnes  spotted/plain  horned/horned      curly
//               Finn   spotted/plain  hornless/hornless  wavy
//   Litter      Nell   spotted        horned             wavy
//               Gwen   spotted        hornless           wavy
//               Digby  spotted        hornless           curly
//               Gus    plain          hornless           curly
//
// Its parents are Holly and Bram, and Holly's are Effie and Colt.
import json
import test_tabs { BrowserTab, css }
import ./rules/game { Game, PuzzleNumber }
import ./rules/genes { Allele, Gene }
import ./rules/levels { Level }
import ./rules/walkthrough { play_visit, right_picks }

pub fn open_litter(level: Str, number: Int) -> BrowserTab {
  tab = test_tabs.open_tab("/")
  start(tab, level, number)
  tab
}

// Opens the page on a touch screen of this size.
pub fn open_phone(width: Int, height: Int) -> BrowserTab {
  tab = test_tabs.open_blank_tab()
  tab.add_touch_screen()
  tab.resize(width, height)
  tab.visit("/")
  tab
}

// Opens the page in a browser that has this saved game.
pub fn open_saved(text: Str) -> BrowserTab {
  tab = test_tabs.open_tab("/")
  tab.store(:local, "game", text)
  tab.reload()
  tab
}

pub fn two_browsers() -> (BrowserTab, BrowserTab) {
  (test_tabs.open_tab("/"), test_tabs.open_tab("/", browser: "awake"))
}

pub fn start(tab: BrowserTab, level: Str, number: Int) {
  tab.click("New litter")
  tab.click(level)
  tab.type("Litter number", "{number}")
  tab.click("Meet the kits")
}

pub fn choose(tab: BrowserTab, name: Str) { tab.click(css(".pen [data-name={name}] .name")) }

// Leaves either one alone if it's already chosen.
pub fn choose_pair(tab: BrowserTab, doe: Str, buck: Str) {
  for name in [doe, buck] {
    if not names(tab, ".vacancy").has(name) { choose(tab, name) }
  }
}

pub fn propose(tab: BrowserTab, doe: Str, buck: Str) {
  choose_pair(tab, doe, buck)
  tab.click("Propose this pair")
}

// Does two chores, and tucks the pair in.
pub fn tend(tab: BrowserTab, first: Str = "Bathe them", second: Str = "Rub their brows") {
  tab.click(first)
  tab.click(second)
  tab.click(css(".onward"))
}

// Takes a right pair through the paddock, and on to the next fair or the album.
pub fn pass_fair(
  tab: BrowserTab,
  doe: Str,
  buck: Str,
  first: Str = "Bathe them",
  second: Str = "Rub their brows",
) {
  propose(tab, doe, buck)
  tend(tab, first, second)
}

pub fn finish_first_puzzle(tab: BrowserTab) {
  pass_fair(tab, "Holly", "Bram")
  pass_fair(tab, "Effie", "Colt")
}

pub fn play_through(tab: BrowserTab, level: Level, number: PuzzleNumber) {
  start(tab, level.title, number)
  play_on(tab, Game(level, number))
}

// Plays from a fair to the end, with a copy of the game on the side to look up the answers in.
pub fn play_on(tab: BrowserTab, take game: Game) {
  for _ in game.at()..game.level.visits {
    answer = right_picks(game).last() else panic("the fair has no answer")
    fair = game.visit().fair
    pass_fair(tab, fair.does[answer.doe].name, fair.bucks[answer.buck].name)
    play_visit(edit game)
  }
}

// Pencils a copy into an animal's bead, or with "Rub out", rubs its mark out.
pub fn pencil(tab: BrowserTab, name: Str, gene: Gene, choice: Str, within: Str = ".pen") {
  tab.click(css("{within} [aria-label=\"Pencil {name}'s {gene.name}\"]"))
  tab.click(css("[role=menu] button", text: choice))
}

pub fn names(tab: BrowserTab, within: Str) -> List<Text> { tab.texts(css("{within} .name b")) }

// What the beads under an animal say, one gene after another.
pub fn beads(tab: BrowserTab, within: Str, name: Str) -> List<Text> {
  genes = "{within} [data-name={name}] .gene"
  List.filled_by(tab.count(css(genes)), at => {
    tab.attribute(css("{genes}:nth-child({at + 1})"), "aria-label")
      else panic("a gene has no label")
  })
}

// What the picture of an animal shows.
pub fn drawing(tab: BrowserTab, within: Str, name: Str) -> Text {
  creature = "{within} [data-name={name}] .creature"
  parts = [
    ".spots", ".horns", "[data-fleece=curly]", "[data-fleece=wavy]", "[data-fleece=straight]",
    ".perky", ".lop",
  ]
  words = ["spotted", "horned", "curly", "wavy", "straight", "perky", "lop"]
  var seen = List<Text>()
  for at, part in parts {
    if tab.count(css("{creature} {part}")) > 0 { seen.push(words[at]) }
  }

  seen.join(" ")
}

// What each of these beads is drawn as. One that's split lists its colors.
pub fn drawn_beads(tab: BrowserTab, selectors: [Str]) -> List<Text> {
  selectors.map(bead => {
    if tab.count(css("{bead}.unknown")) > 0 { return "?" }
    Allele.all
      .filter(allele => tab.count(css("{bead}.{allele.name}, {bead} .wedge.{allele.name}")) > 0)
      .map(allele => allele.name)
      .join("|")
  })
}

// The two beads that are drawn for one gene of an animal in the tree.
pub fn drawn_pair(tab: BrowserTab, name: Str, gene: Gene) -> List<Text> {
  column = ".tree [data-name={name}] .gene:nth-child({Int(gene) + 1})"
  drawn_beads(tab, ["{column} > .bead", "{column} .second > .bead"])
}

// What a bead's menu has, which is nothing if it can't be penciled.
pub fn offer(tab: BrowserTab, name: Str, gene: Gene, within: Str = ".pen") -> List<Text> {
  button = css("{within} [aria-label=\"Pencil {name}'s {gene.name}\"]")
  if tab.count(button) == 0 { return [] }
  tab.click(button)
  choices = tab.texts(css("[role=menu] button"))
  tab.press("escape")
  choices
}

// Every mark that's drawn, as in "Holly plain", checked against its bead's words.
pub fn marks(tab: BrowserTab, within: Str) -> List<Text> {
  var found = List<Text>()
  for name in names(tab, "{within} .portrait:has(.penciled)") {
    for at, said in beads(tab, within, name) {
      (_, some(mark)) = said.cut_text("; penciled ") else continue
      bead = "{within} [data-name={name}] .gene:nth-child({at + 1}) .penciled"
      expect drawn_beads(tab, [bead]) == ["{mark}"]
      found.push("{name} {mark}")
    }
  }

  expect tab.count(css("{within} .penciled")) == found.size
  found
}

// Saves this game as another tab would. A tab that's asleep doesn't hear of that.
pub fn store_game(tab: BrowserTab, game: Game, is_heard: Bool = true) {
  tab.store(:local, "game", json.encode(game), is_heard: is_heard)
}

pub fn saved_game(tab: BrowserTab) -> Game {
  json.decode<Game>(tab.stored(:local, "game") else panic("nothing was saved"))
}

pub fn all_saved(tab: BrowserTab) -> List<(Text, Text?)> {
  tab.stored_keys(:local).map(key => (key, tab.stored(:local, key)))
}

// Gives a tab what one in another browser has saved, as if they shared their storage.
pub fn pass_on(to: BrowserTab, from: BrowserTab, is_heard: Bool) {
  for key in ["game", "crosses", "marks"] {
    to.store(:local, key, from.stored(:local, key), is_heard: is_heard)
  }
}

pub fn sleep_through(sleeper: BrowserTab, awake: BrowserTab) { pass_on(sleeper, awake, false) }
