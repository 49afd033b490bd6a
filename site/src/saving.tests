// What's saved, and how reloads and other tabs keep to it.
import json
import test_tabs { BrowserTab, css, open_tab, wait }
import ./playing {
  choose, marks, names, open_litter, pencil, propose, saved_game, start, store_game,
}
import ./rules/game { Game }
import ./rules/walkthrough { moments, next_move, play_visit }

with test_tabs

test "a reload keeps the game, at any stage" {
  tab = open_tab("/")
  propose(tab, "Ada", "Bram")
  tab.reload()
  choose(tab, "Ada")
  choose(tab, "Bram")
  expect tab.is_visible("Ada and Bram can't be the parents.")

  propose(tab, "Holly", "Bram")
  tab.click("Bathe them")
  before = tab.screen()
  tab.reload()
  expect tab.screen() == before
  tab.click("Rub their brows")
  tab.click("Tuck them in, and go to the next fair")
  tab.reload()
  expect names(tab, ".pen") == ["Effie", "Olive", "Una", "Cob", "Colt", "Jasper"]
}

test "each start of a litter is saved as another game, which the last version can still read" {
  tab = open_tab("/")
  var texts = Set<Text>()
  for _ in 0..3 {
    start(tab, "Meadow", 161)
    expect saved_game(tab) == Game(:meadow, 161)
    texts.add(tab.stored(:local, "game") else panic("nothing was saved"))
    tab.reload()
  }

  expect texts.size == 3
}

// Uses the controls that are neither a move nor a request for a new litter.
fn look_around(tab: BrowserTab, game: Game) {
  tab.click("Field guide")
  tab.click("Close")
  for is_by_key in [true, false] {
    tab.click("New litter")
    tab.click("Mountain")
    tab.type("Litter number", "7")
    if is_by_key { tab.press("escape") } else { tab.click("Cancel") }
  }

  if game.stage == :choosing {
    fair = game.visit().fair
    for name in [fair.does[0].name, fair.bucks[0].name] { choose(tab, name) }
    tab.click("Cross out {fair.does[0].name}")
  }

  if game.stage == :finished {
    for _ in 0..game.level.visits { tab.click("Later page") }
    tab.click("horned")
    tab.click("Play again")
    tab.click("Meet another litter")
    tab.click("Cancel")
  }

  wait(1m)
  tab.reload()
}

// Uses the controls that make the next move of the game that the tab shows.
fn move_on(tab: BrowserTab, game: Game) {
  fair = game.visit().fair
  match next_move(game) {
    :propose(pick) => propose(tab, fair.does[pick.doe].name, fair.bucks[pick.buck].name)
    :tend(gene) => tab.click(if gene == :horns { "Rub their brows" } else { "Bathe them" })
    :tuck_in => tab.click(css(".onward"))
  }
}

test "as two tabs take turns, what's saved is the game after their moves, and nothing else" {
  set_time_limit(2m)
  tabs = [open_tab("/"), open_tab("/")]
  var game = Game(:meadow, 161), turn = 0
  while game.stage != :finished {
    (player, onlooker) = (turn % 2, 1 - turn % 2)
    move_on(tabs[player], game)
    game.make(next_move(game), copy game)
    expect tabs[onlooker].stored(:local, "game") == json.encode(game)
    look_around(tabs[onlooker], game)
    expect tabs[player].stored(:local, "game") == json.encode(game)
    turn += 1
  }

  expect turn == 10
}

// A tab that's frozen, or in the back/forward cache, doesn't hear what another tab saves.
test "a tab that slept through a visit doesn't propose a pair at a fair that it hasn't shown" {
  tab = open_tab("/")
  choose(tab, "Holly")
  choose(tab, "Bram")
  var game = Game(:meadow, 161)
  play_visit(edit game)
  store_game(tab, game, is_heard: false)

  tab.click("Propose this pair")
  expect saved_game(tab).visit().refused == []
  expect tab.is_visible("Visit 2 of 2") and names(tab, ".vacancy") == []
}

test "whatever a tab has slept through, its next move or new litter only catches it up" {
  set_time_limit(2m)
  (ours, another) = (moments(Game(:meadow, 161)), moments(Game(:moor, 5)))
  is_starting_over = each(false, true)
  tab = open_tab("/")
  for at, shown in ours {
    if shown.stage == :finished and not is_starting_over { continue }

    // Meanwhile the game has gone on by a move or a visit, or another has got just as far.
    for newest in [ours[(at + 1) % ours.size], ours[(at + 5) % ours.size], another[at]] {
      store_game(tab, newest)
      newest_tree = names(tab, ".place:not(.vacancy)")
      store_game(tab, shown)
      store_game(tab, newest, is_heard: false)

      if is_starting_over { start(tab, "Mountain", 7) } else { move_on(tab, shown) }
      expect saved_game(tab) == newest
      if is_starting_over { tab.click("Cancel") }
      expect names(tab, ".place:not(.vacancy)") == newest_tree
    }
  }
}

test "a tab that can't save isn't taken to be behind, and saves it all once it can" {
  tab = open_tab("/")
  propose(tab, "Ada", "Bram")
  tab.set_storage_full(true)
  propose(tab, "Holly", "Bram")
  start(tab, "Moor", 5)
  propose(tab, "Una", "Dill")
  tab.click("Bathe them")
  expect saved_game(tab).level == :meadow and tab.is_visible("Moor, litter 5")

  tab.set_storage_full(false)
  tab.click("Rub their brows")
  expect saved_game(tab).level == :moor and saved_game(tab).visit().chores == [:spots, :horns]
}

test "a cross and a mark are saved without the game, and another browser can read them" {
  crosses_text = `{"fair":{"level":"meadow","number":161,"visit":0},"names":["Elm"]}`
  marks_text = `{"game":{"level":"meadow","number":161,"is_played":false},`
    + `"marks":[{"name":"Holly","gene":"spots","allele":"plain"}]}`

  tab = open_tab("/")
  tab.click("Cross out Elm")
  pencil(tab, "Holly", :spots, "plain")
  expect tab.stored(:local, "game") is none
  expect tab.stored(:local, "crosses") == crosses_text and tab.stored(:local, "marks") == marks_text

  other = open_tab("/", browser: "other")
  other.store(:local, "crosses", crosses_text)
  other.store(:local, "marks", marks_text)
  other.reload()
  expect names(other, ".crossed-out") == ["Elm"] and marks(other, ".pen") == ["Holly plain"]
  propose(other, "Ada", "Bram")
  other.reload()
  expect names(other, ".crossed-out") == ["Elm"] and marks(other, ".pen") == ["Holly plain"]
}

test "in a litter that was started, a cross and a mark are saved with its id" {
  tab = open_litter("Meadow", 161)
  id = json.parse(tab.stored(:local, "game") else panic("nothing was saved")).at("id").int()
  tab.click("Cross out Elm")
  pencil(tab, "Holly", :spots, "plain")
  propose(tab, "Ada", "Bram")

  fair = json.fill(`{"game":?,"level":"meadow","number":161,"visit":0}`, id)
  game = json.fill(`{"id":?,"level":"meadow","number":161,"is_played":true}`, id)
  expect tab.stored(:local, "crosses") == `{"fair":` + fair + `,"names":["Elm"]}`
  expect tab.stored(:local, "marks")
    == `{"game":` + game + `,"marks":[{"name":"Holly","gene":"spots","allele":"plain"}]}`
}
