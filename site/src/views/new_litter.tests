import json
import test_tabs { css, open_tab }
import ../playing {
  choose, finish_first_puzzle, names, open_litter, play_through, propose, start, store_game,
}
import ../rules/walkthrough { moments }

with test_tabs

const warning = "This replaces the game that you're playing."

test "a new litter replaces the game, and drops its crosses and choices" {
  tab = open_tab("/")
  choose(tab, "Ada")
  tab.click("Cross out Elm")
  start(tab, "Moor", 5)
  expect tab.is_visible("Moor, litter 5") and tab.is_visible("Visit 1 of 3")
  expect names(tab, ".tree") == ["Cicely", "Sage", "Bram", "Pearl", "Lark", "Cob"]
  start(tab, "Meadow", 161)
  expect names(tab, ".vacancy") == [] and names(tab, ".crossed-out") == []
}

test "a game that's under way gets a warning, and canceling keeps it" {
  tab = open_tab("/")
  tab.click("New litter")
  expect not tab.is_visible(warning)
  tab.press("escape")

  propose(tab, "Ada", "Bram")
  tab.click("New litter")
  expect tab.is_visible(warning)
  tab.press("escape")

  propose(tab, "Holly", "Bram")
  tab.click("New litter")
  expect tab.is_visible(warning)
  tab.click("Cancel")
  expect tab.is_visible("Holly and Bram fit the family")
}

test "a finished album gets a warning too" {
  tab = open_tab("/")
  finish_first_puzzle(tab)
  tab.click("New litter")
  expect tab.texts(css("dialog .warning")) == ["This replaces your finished album."]
}

test "pressing Enter twice on New litter doesn't throw the game away" {
  tab = open_tab("/")
  propose(tab, "Holly", "Bram")
  tab.press_in("New litter", "enter")
  tab.press("enter")
  expect tab.texts(css(".puzzle")) == ["Meadow, litter 161"]
}

test "once a game has been played, repeating the key that opens a dialog never changes it" {
  set_time_limit(2m)
  key = each("enter", "space")
  tab = open_tab("/")
  for game in moments(Game(:meadow, 161))[1..] {
    store_game(tab, game)
    for opener in ["New litter", "Field guide", "Meet another litter"] {
      if opener == "Meet another litter" and game.stage != :finished { continue }

      tab.focus(opener)
      for _ in 0..3 {
        tab.press(key)
        expect tab.stored(:local, "game") == json.encode(game)
      }

      tab.press("escape")
    }
  }
}

test "a litter needs a number in range" {
  tab = open_tab("/")
  tab.click("New litter")
  for number in ["", "0", "100000", "ewe"] {
    tab.type("Litter number", number)
    expect tab.is_disabled("Meet the kits")
  }

  tab.type("Litter number", "99999")
  tab.click("Meet the kits")
  expect tab.is_visible("Meadow, litter 99999")
}

test "the album offers a harder litter, and the next album starts from its first page" {
  tab = open_tab("/")
  finish_first_puzzle(tab)
  tab.click("Later page")
  tab.click("Meet another litter")
  expect tab.is_checked("Moor")
  tab.click("Cancel")

  play_through(tab, :mountain, 7)
  expect tab.is_visible("Page 1 of 5") and tab.is_visible("Pause")
  expect tab.count(css(".tree .place")) == 22
}

test "during a game, the dialog opens on that game's level" {
  tab = open_litter("Moor", 3)
  tab.click("New litter")
  expect tab.is_checked("Moor")
}
