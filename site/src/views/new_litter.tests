// Starting a litter, from the button or a link, and every warning about what that would lose.
import json
import test_tabs { BrowserTab, css, open_tab }
import ../playing {
  choose, finish_first_puzzle, marks, names, open_litter, pass_on, pencil, play_through, propose,
  saved_game, sleep_through, start, store_game, two_browsers,
}
import ../rules/walkthrough { moments }

with test_tabs

const replaces = "This replaces the game that you're playing."
const erases = "This erases your crosses and pencil marks."
const own_link = "/?level=meadow&litter=161"
const moor_54 = "/?level=moor&litter=54"

fn all_notes(tab: BrowserTab) -> List<Text> { names(tab, ".crossed-out") + marks(tab, ".pen") }

fn warnings(tab: BrowserTab) -> List<Text> { tab.texts(css("dialog .warning")) }

test "a new litter replaces the game, and drops its crosses and choices" {
  tab = open_tab("/")
  choose(tab, "Ada")
  tab.click("Cross out Elm")
  start(tab, "Moor", 5)
  expect tab.is_visible("Moor, litter 5") and tab.is_visible("Visit 1 of 3")
  expect names(tab, ".tree") == ["Cicely", "Sage", "Bram", "Pearl", "Lark", "Cob"]
  start(tab, "Meadow", 161)
  expect names(tab, ".vacancy") == [] and names(tab, ".crossed-out") == []
}

test "a litter needs a number in range" {
  tab = open_tab("/")
  tab.click("New litter")
  for number in ["", "0", "100000", "ewe"] {
    tab.type("Litter number", number)
    expect tab.is_disabled("Meet the kits")
  }

  tab.type("Litter number", "99999")
  tab.click("Meet the kits")
  expect tab.is_visible("Meadow, litter 99999")
}

test "during a game, the dialog opens on that game's level" {
  tab = open_litter("Moor", 3)
  tab.click("New litter")
  expect tab.is_checked("Moor")
}

test "the album offers a harder litter, and the next album starts from its first page" {
  tab = open_tab("/")
  finish_first_puzzle(tab)
  tab.click("Later page")
  tab.click("Meet another litter")
  expect tab.is_checked("Moor")
  tab.click("Cancel")

  play_through(tab, :mountain, 7)
  expect tab.is_visible("Page 1 of 5") and tab.is_visible("Pause")
  expect tab.count(css(".tree .place")) == 22
}

test "a game that's under way gets a warning, and canceling keeps it" {
  tab = open_tab("/")
  tab.click("New litter")
  expect not tab.is_visible(replaces)
  tab.press("escape")

  propose(tab, "Ada", "Bram")
  tab.click("New litter")
  expect tab.is_visible(replaces)
  tab.press("escape")

  propose(tab, "Holly", "Bram")
  tab.click("New litter")
  expect tab.is_visible(replaces)
  tab.click("Cancel")
  expect tab.is_visible("Holly and Bram fit the family")
}

test "a finished album gets a warning too" {
  tab = open_tab("/")
  finish_first_puzzle(tab)
  tab.click("New litter")
  expect tab.texts(css("dialog .warning")) == ["This replaces your finished album."]
}

test "pressing Enter twice on New litter doesn't throw the game away" {
  tab = open_tab("/")
  propose(tab, "Holly", "Bram")
  tab.press_in("New litter", "enter")
  tab.press("enter")
  expect tab.texts(css(".puzzle")) == ["Meadow, litter 161"]
}

test "once a game has been played, repeating the key that opens a dialog never changes it" {
  set_time_limit(2m)
  key = each("enter", "space")
  tab = open_tab("/")
  for game in moments(Game(:meadow, 161))[1..] {
    store_game(tab, game)
    for opener in ["New litter", "Field guide", "Meet another litter"] {
      if opener == "Meet another litter" and game.stage != :finished { continue }

      tab.focus(opener)
      for _ in 0..3 {
        tab.press(key)
        expect tab.stored(:local, "game") == json.encode(game)
      }

      tab.press("escape")
    }
  }
}

test "a link warns about a played game, even of its own litter, and Enter or Escape keeps that" {
  set_time_limit(2m)
  (link, key) = each((moor_54, "enter"), (own_link, "escape"))
  tab = open_tab("/")
  for game in moments(Game(:meadow, 161))[1..] {
    store_game(tab, game)
    tab.visit(link)
    expect tab.count(css("dialog .warning")) == 1 and tab.is_focused("Cancel")
    tab.press(key)
    expect tab.count(css("dialog")) == 0 and tab.address() == "/"
    expect tab.stored(:local, "game") == json.encode(game)
  }
}

test "a link's tab that slept while another played warns before it replaces that game" {
  (sleeper, awake) = two_browsers()
  sleeper.visit(moor_54)
  propose(awake, "Holly", "Bram")
  sleep_through(sleeper, awake)

  sleeper.click("Meet the kits")
  expect saved_game(sleeper) == saved_game(awake)
  expect sleeper.is_visible(replaces)
  sleeper.click("Meet the kits")
  expect saved_game(sleeper) == Game(:moor, 54)
}

test "both dialogs warn about a cross or a mark, and Enter keeps them" {
  set_time_limit(2m)
  tab = open_tab("/")
  made: List<Text> = each(["Elm", "Bram plain"], ["Elm"], ["Bram plain"])
  if made.has("Elm") { tab.click("Cross out Elm") }
  if made.has("Bram plain") { pencil(tab, "Bram", :spots, "plain") }
  for is_linked in [true, false] {
    if is_linked { tab.visit(own_link) } else { tab.click("New litter") }
    expect warnings(tab) == [erases] and tab.is_focused("Cancel")
    tab.press("enter")
    expect tab.count(css("dialog")) == 0 and all_notes(tab) == made
  }

  tab.visit(own_link)
  tab.click("Meet the kits")
  expect tab.count(css("dialog")) == 0 and all_notes(tab) == []
}

test "neither a note that was removed nor a chosen animal gets a warning" {
  tab = open_tab("/")
  for _ in 0..2 { tab.click("Cross out Elm") }
  for choice in ["plain", "Rub out"] { pencil(tab, "Bram", :spots, choice) }
  choose(tab, "Holly")
  tab.click("New litter")
  expect tab.count(css("dialog")) == 1 and warnings(tab) == []

  tab.visit(moor_54)
  expect warnings(tab) == []
  tab.press("enter")
  expect tab.texts(css(".puzzle")) == ["Moor, litter 54"]
}

test "a played game with notes gets only its own warning" {
  tab = open_tab("/")
  tab.click("Cross out Elm")
  propose(tab, "Ada", "Bram")
  tab.click("New litter")
  expect warnings(tab) == [replaces]
}

test "a dialog that slept through another tab's cross warns before it erases that" {
  (sleeper, awake) = two_browsers()
  sleeper.visit(own_link)
  awake.click("Cross out Elm")
  sleep_through(sleeper, awake)
  sleeper.press("enter")
  expect warnings(sleeper) == [erases] and sleeper.is_focused("Cancel")
  sleeper.press("enter")
  expect all_notes(sleeper) == ["Elm"]
}

// What one tab does to the notes, and how another, which opens a dialog, stands to that.
type Deed = cross | mark | remove_the_last | restart_and_cross | restart_and_mark
type Timing = heard_before | missed_before | heard_after | missed_after

fn carry_out(tab: BrowserTab, deed: Deed) {
  if deed is :restart_and_cross | :restart_and_mark { start(tab, "Meadow", 161) }
  match deed {
    :cross | :restart_and_cross => tab.click("Cross out Bess")
    :mark | :restart_and_mark => pencil(tab, "Ada", :horns, "horned")
    :remove_the_last => choose(tab, "Elm")
  }
}

test "whatever a tab has heard or missed, its press erases notes only under the warning" {
  set_time_limit(5m)
  (deed, timing, is_linked) = (each(Deed.all), each(Timing.all), each(true, false))
  (tab, other) = two_browsers()
  if deed == :remove_the_last { other.click("Cross out Elm") }
  pass_on(tab, other, true)
  carry_out(other, deed)
  at_stake = all_notes(other)

  is_before = timing is :heard_before | :missed_before
  is_heard = timing is :heard_before | :heard_after
  if is_before { pass_on(tab, other, is_heard) }
  if is_linked { tab.visit(moor_54) } else { tab.click("New litter") }
  if not is_before { pass_on(tab, other, is_heard) }

  // A tab that has missed the start of a game only learns of that at its press.
  if is_heard or (is_before and deed is :cross | :mark | :remove_the_last) {
    expect warnings(tab).is_empty() == at_stake.is_empty()
  }

  if not at_stake.is_empty() {
    if warnings(tab).is_empty() { tab.click("Meet the kits") }
    expect warnings(tab) == [erases] and tab.is_focused("Cancel")
    expect ["crosses", "marks"].all(key => tab.stored(:local, key) == other.stored(:local, key))
  }

  tab.click("Meet the kits")
  expect tab.count(css("dialog")) == 0 and all_notes(tab) == []
}
