import test_tabs { BrowserTab, css, open_tab, wait }
import ../playing {
  all_saved, choose, marks, names, open_litter, pass_on, pencil, play_on, propose, saved_game,
  sleep_through, start, tend, two_browsers,
}

with test_tabs

type RefusingCopier {}

RefusingCopier is Copier {
  fn write(self, _text: Str) -> Copier.write { :refused }
}

// What the button copies, after the site's name.
fn copy_link(tab: BrowserTab) -> Text {
  tab.set_clipboard("")
  tab.click("Copy link")
  past_origin(tab.copied() else panic("nothing was copied"))
}

fn past_origin(link: Str) -> Text {
  (scheme, some(rest)) = link.cut_text("://") else panic("{link} isn't a whole address")
  expect scheme.starts_with("http") and rest.find('/') != 0
  "/{rest.cut('/').1 else panic("{link} has no path")}"
}

test "the link is the same at every stage, and a friend who opens it starts at the first fair" {
  set_time_limit(2m)
  link = "/?level=moor&litter=54"
  tab = open_litter("Moor", 54)
  expect copy_link(tab) == link and tab.is_visible("Link copied.")
  opening = saved_game(tab)
  propose(tab, "Edie", "Tam")
  expect copy_link(tab) == link
  tend(tab)
  expect tab.is_visible("Visit 2 of 3") and copy_link(tab) == link
  play_on(tab, saved_game(tab))
  expect tab.is_visible("The family album")

  friend = open_tab(copy_link(tab), browser: "friend")
  expect friend.address() == link
  friend.click("Meet the kits")
  expect saved_game(friend) == opening
}

test "the page says for a few seconds that the link was copied" {
  tab = open_tab("/")
  expect not tab.is_visible("Link copied.")
  tab.click("Copy link")
  wait(3s)
  expect tab.is_visible("Link copied.") and tab.count(css("dialog")) == 0
  wait(3s)
  expect not tab.is_visible("Link copied.")
}

test "the link keeps the page's path, and none of the query or fragment that it was opened with" {
  tab = open_tab("/?from=mail&litter=99999&level=MOUNTAIN")
  tab.click("Meet the kits")
  expect copy_link(tab) == "/?level=mountain&litter=99999"

  tab.visit("/index.html?from=mail&level=moor#top")
  expect copy_link(tab) == "/index.html?level=mountain&litter=99999"
}

test "copying tells nothing of choices, crosses, marks or refusals, and changes none" {
  link = "/?level=meadow&litter=161"
  tab = open_tab("/")
  expect copy_link(tab) == link and all_saved(tab) == []
  choose(tab, "Holly")
  tab.click("Cross out Elm")
  pencil(tab, "Bram", :spots, "plain")
  saved = all_saved(tab)
  expect copy_link(tab) == link and all_saved(tab) == saved and tab.address() == "/"
  expect names(tab, ".vacancy") == ["Holly"] and names(tab, ".crossed-out") == ["Elm"]
  expect marks(tab, ".pen") == ["Bram plain"]

  propose(tab, "Ada", "Bram")
  expect copy_link(tab) == link and tab.is_visible("Ada and Bram can't be the parents.")
}

test "the link is of the litter on show, whatever another tab has started" {
  (sleeper, awake) = two_browsers()
  start(awake, "Moor", 5)
  pass_on(sleeper, awake, true)
  expect copy_link(sleeper) == "/?level=moor&litter=5"

  start(awake, "Meadow", 7)
  sleep_through(sleeper, awake)
  expect copy_link(sleeper) == "/?level=moor&litter=5" and sleeper.is_visible("Moor, litter 5")
}

test "a phone that won't copy shows all of the link" with Copier = RefusingCopier {} {
  set_time_limit(2m)
  tab = open_tab("/")
  tab.resize(390, 800)
  start(tab, "Mountain", 99_999)
  tab.click("Copy link")
  expect not tab.is_visible("Link copied.")
  expect past_origin(tab.value("Link")) == "/?level=mountain&litter=99999"
    and tab.is_focused("Link")
  box = tab.bounding_box(css("dialog"))
  expect 0.0 <= box.x and box.x + box.width <= 390.0
  for part in ["html", "dialog", "textarea"] { expect not tab.overflows_horizontally(css(part)) }
  tab.click("Close")
  expect tab.count(css("dialog")) == 0 and tab.is_focused("Copy link")
}

test "the button stays beside the litter's number, and its toast covers no way on" {
  set_time_limit(2m)
  width = each(390, 960)
  tab = open_tab("/")
  tab.resize(width, 800)
  start(tab, "Mountain", 99_999)
  tab.click("Copy link")
  (number, button) = (tab.bounding_box(css(".puzzle")), tab.bounding_box("Copy link"))
  expect button.y < number.y < button.y + button.height
  expect 0.0 < button.x - (number.x + number.width) < 20.0
  expect not tab.overflows_horizontally(css("html"))

  toast = tab.bounding_box(css(".toast"))
  expect 0.0 <= toast.x and toast.x + toast.width <= F64(width) and toast.y + toast.height <= 800.0
  expect not toast.overlaps(button) and not toast.overlaps(tab.bounding_box("Propose this pair"))
}
