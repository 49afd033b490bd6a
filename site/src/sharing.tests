// Following a link. Its dialog's warnings are in views/new_litter.tests.
import test_tabs { BrowserTab, css, open_tab, wait }
import ./playing {
  all_saved, choose, marks, names, open_litter, pencil, play_on, propose, saved_game, start, tend,
}
import ./rules/game { Game }
import ./rules/levels { Level }

with test_tabs

const moor_54 = "/?level=moor&litter=54"
const notice = "That link doesn't name a litter."

fn follow(link: Str, browser: Str = "tab") -> BrowserTab {
  tab = open_tab(link, browser: browser)
  tab.click("Meet the kits")
  tab
}

fn heading(tab: BrowserTab) -> Text { tab.texts(css(".puzzle")).join(" ") }

test "a link leads to its litter's first fair in one press, with nothing to fill in" {
  set_time_limit(2m)
  tab = open_tab(moor_54)
  expect tab.texts(css("dialog p")) == ["This link leads to Moor, litter 54."]
  expect tab.count(css("dialog input")) == 0 and tab.is_focused("Meet the kits")
  tab.press("enter")
  expect heading(tab) == "Moor, litter 54" and tab.is_visible("Visit 1 of 3")
  expect tab.count(css("dialog")) == 0 and not tab.is_visible(notice)
  expect names(tab, ".tree") == ["Fern", "Basil", "Flora", "Quince", "Flint", "Effie"]
  expect names(tab, ".pen") == ["Edie", "Mabel", "Poppy", "Tansy", "Noll", "Rowan", "Sage", "Tam"]
  propose(tab, "Edie", "Tam")
  expect tab.is_visible("Edie and Tam fit the family")
  tend(tab)
  play_on(tab, saved_game(tab))
  expect tab.texts(css(".score")) == ["Right the first time at 3 of 3 fairs."]
}

test "a link still works with capitals, in another order and with a mail program's additions" {
  tab = follow("/?from=mail&litter=99999&level=MOUNTAIN")
  expect heading(tab) == "Mountain, litter 99999"
  expect names(tab, ".tree") == ["Zinnia", "Gus", "Hugo", "Noll", "Teasel", "Jory"]

  other = follow("/?level=meadow&litter=1", browser: "other")
  expect names(other, ".tree") == ["Bess", "Finn", "Effie", "Nettle", "Vetch", "Holly"]
}

test "a link's own words can be in capitals too" {
  tab = follow(each("/?LEVEL=MOOR&LITTER=54", "/?Litter=54&Level=moor"))
  expect heading(tab) == "Moor, litter 54" and names(tab, ".framed") == ["Fern", "Basil"]
  tab.click("Copy link")
  expect tab.copied() is some(link) and link.ends_with("/?level=moor&litter=54")
}

test "a link gives the same game as entering its level and number" {
  set_time_limit(2m)
  (level, number) = (each(Level.all), each(1, 161, 99_999))
  linked = follow("/?level={level.name}&litter={number}")
  entered = open_tab("/", browser: "other")
  start(entered, level.title, number)
  expect saved_game(linked) == saved_game(entered)
  expect linked.texts(css("main")) == entered.texts(css("main"))
}

test "a bad link says so, and the first puzzle plays as usual" {
  query = each(
    "level=moor",
    "litter=54",
    "level=marsh&litter=54",
    "level=moor&litter=0",
    "level=moor&litter=100000",
    "level=moor&litter=5x",
    "level=moor&litter=",
    "level=moor&litter=54&litter=3",
    "LEVEL=moor",
    "level=moor&litter=54&LITTER=3",
    "level=moor&litter=54.",
    "level=moor&amp;litter=54",
  )
  tab = open_tab("/?{query}")
  expect tab.is_visible(notice) and heading(tab) == "Meadow, litter 161"
  expect tab.count(css("dialog")) == 0 and all_saved(tab) == []
  propose(tab, "Holly", "Bram")
  expect tab.is_visible("Holly and Bram fit the family")
}

test "an address with neither a level nor a litter opens with no notice" {
  tab = open_tab("/?from=mail")
  expect heading(tab) == "Meadow, litter 161"
  expect not tab.is_visible(notice) and tab.count(css("dialog")) == 0
}

test "a bad link leaves a saved game alone, and its notice stays until it's dismissed" {
  tab = open_litter("Moor", 5)
  tab.click("Cross out Una")
  saved = all_saved(tab)
  tab.visit("/?level=moor")
  choose(tab, "Dill")
  wait(1m)
  expect tab.is_visible(notice) and heading(tab) == "Moor, litter 5"

  tab.click("Dismiss")
  expect not tab.is_visible(notice) and names(tab, ".vacancy") == ["Dill"]
  tab.reload()
  expect not tab.is_visible(notice) and all_saved(tab) == saved
}

test "a reload asks again only until the link has been answered" {
  tab = open_tab("{moor_54}&from=mail#top")
  tab.reload()
  tab.click("Meet the kits")
  expect tab.address() == "/"
  propose(tab, "Edie", "Tam")
  tab.reload()
  expect tab.is_visible("Edie and Tam fit the family") and tab.count(css("dialog")) == 0
}

test "a link changes nothing until its press, which replaces the game and its notes in every tab" {
  first = open_tab("/")
  propose(first, "Ada", "Dill")
  first.click("Cross out Elm")
  pencil(first, "Bram", :spots, "plain")
  saved = all_saved(first)

  second = open_tab("/?level=meadow&litter=161")
  wait(1m)
  expect second.is_visible("This replaces the game that you're playing.")
  expect all_saved(first) == saved and marks(first, ".pen") == ["Bram plain"]

  second.click("Meet the kits")
  expect saved_game(first) == Game(:meadow, 161)
  for tab in [first, second] {
    expect names(tab, ".crossed-out") == [] and marks(tab, ".pen") == []
  }
}

test "a link works in a browser that can't save" {
  tab = open_tab(moor_54)
  tab.set_storage_full(true)
  tab.click("Meet the kits")
  expect heading(tab) == "Moor, litter 54" and tab.count(css("dialog")) == 0
}
