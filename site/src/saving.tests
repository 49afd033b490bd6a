import test_tabs { css, open_tab }
import ./playing { choose, names, propose, tend }

with test_tabs

test "a reload keeps the game, at any stage" {
  tab = open_tab("/")
  propose(tab, "Ada", "Bram")
  tab.reload()
  choose(tab, "Ada")
  choose(tab, "Bram")
  expect tab.is_visible("Ada and Bram can't be the parents.")

  propose(tab, "Holly", "Bram")
  tab.click("Bathe them")
  before = tab.screen()
  tab.reload()
  expect tab.screen() == before
  tab.click("Rub their brows")
  tab.click("Tuck them in, and go to the next fair")
  tab.reload()
  expect names(tab, ".pen") == ["Effie", "Olive", "Una", "Cob", "Colt", "Jasper"]
}

test "a second tab follows the game, and drops a choice from a fair that has gone" {
  first = open_tab("/")
  second = open_tab("/")
  choose(second, "Ada")
  choose(second, "Dill")
  propose(first, "Holly", "Bram")
  tend(first)
  expect second.is_visible("Visit 2 of 2") and names(second, ".vacancy") == []

  propose(second, "Effie", "Colt")
  first.click("Bathe them")
  expect second.is_disabled("Bathe them") and not second.is_disabled("Rub their brows")
}

test "a saved game whose genes don't explain its album isn't loaded" {
  tab = open_tab("/")
  propose(tab, "Holly", "Bram")
  text = tab.stored(:local, "game") else panic("nothing was saved")

  // This straightens every curly fleece on the cards, while the saved genes stay curly.
  forged = text.replace(`{"both":["curly","curly"]}`, `{"both":["straight","straight"]}`)
  expect forged != text
  tab.store(:local, "game", forged)
  tab.reload()
  expect tab.is_visible("Visit 1 of 2") and tab.count(css(".vacancy")) == 2
}
