// The warning before a new litter erases crosses and pencil marks.
import test_tabs { BrowserTab, css, open_tab }
import ../playing {
  choose, marks, names, pass_on, pencil, propose, sleep_through, start, two_browsers,
}

with test_tabs

const erases = "This erases your crosses and pencil marks."
const link = "/?level=meadow&litter=161"

fn notes(tab: BrowserTab) -> List<Text> { names(tab, ".crossed-out") + marks(tab, ".pen") }

fn warnings(tab: BrowserTab) -> List<Text> { tab.texts(css("dialog .warning")) }

test "both dialogs warn about a cross or a mark, and Enter keeps them" {
  set_time_limit(2m)
  tab = open_tab("/")
  made: List<Text> = each(["Elm", "Bram plain"], ["Elm"], ["Bram plain"])
  if made.has("Elm") { tab.click("Cross out Elm") }
  if made.has("Bram plain") { pencil(tab, "Bram", :spots, "plain") }
  for is_linked in [true, false] {
    if is_linked { tab.visit(link) } else { tab.click("New litter") }
    expect warnings(tab) == [erases] and tab.is_focused("Cancel")
    tab.press("enter")
    expect tab.count(css("dialog")) == 0 and notes(tab) == made
  }

  tab.visit(link)
  tab.click("Meet the kits")
  expect tab.count(css("dialog")) == 0 and notes(tab) == []
}

test "neither a note that was removed nor a chosen animal gets a warning" {
  tab = open_tab("/")
  for _ in 0..2 { tab.click("Cross out Elm") }
  for choice in ["plain", "Rub out"] { pencil(tab, "Bram", :spots, choice) }
  choose(tab, "Holly")
  tab.click("New litter")
  expect tab.count(css("dialog")) == 1 and warnings(tab) == []

  tab.visit("/?level=moor&litter=54")
  expect warnings(tab) == []
  tab.press("enter")
  expect tab.texts(css(".puzzle")) == ["Moor, litter 54"]
}

test "a played game with notes gets only its own warning" {
  tab = open_tab("/")
  tab.click("Cross out Elm")
  propose(tab, "Ada", "Bram")
  tab.click("New litter")
  expect warnings(tab) == ["This replaces the game that you're playing."]
}

test "a dialog that slept through another tab's cross warns before it erases that" {
  (sleeper, awake) = two_browsers()
  sleeper.visit(link)
  awake.click("Cross out Elm")
  sleep_through(sleeper, awake)
  sleeper.press("enter")
  expect warnings(sleeper) == [erases] and sleeper.is_focused("Cancel")
  sleeper.press("enter")
  expect notes(sleeper) == ["Elm"]
}

// What one tab does to the notes, and how another, which opens a dialog, stands to that.
type Deed = cross | mark | remove_the_last | restart_and_cross | restart_and_mark
type Timing = heard_before | missed_before | heard_after | missed_after

fn carry_out(tab: BrowserTab, deed: Deed) {
  if deed is :restart_and_cross | :restart_and_mark { start(tab, "Meadow", 161) }
  match deed {
    :cross | :restart_and_cross => tab.click("Cross out Bess")
    :mark | :restart_and_mark => pencil(tab, "Ada", :horns, "horned")
    :remove_the_last => choose(tab, "Elm")
  }
}

test "whatever a tab has heard or missed, its press erases notes only under the warning" {
  set_time_limit(5m)
  (deed, timing, is_linked) = (each(Deed.all), each(Timing.all), each(true, false))
  (tab, other) = two_browsers()
  if deed == :remove_the_last { other.click("Cross out Elm") }
  pass_on(tab, other, true)
  carry_out(other, deed)
  at_stake = notes(other)

  is_before = timing is :heard_before | :missed_before
  is_heard = timing is :heard_before | :heard_after
  if is_before { pass_on(tab, other, is_heard) }
  if is_linked { tab.visit("/?level=moor&litter=54") } else { tab.click("New litter") }
  if not is_before { pass_on(tab, other, is_heard) }

  // A tab that has missed the start of a game only learns of that at its press.
  if is_heard or (is_before and deed is :cross | :mark | :remove_the_last) {
    expect warnings(tab).is_empty() == at_stake.is_empty()
  }

  if not at_stake.is_empty() {
    if warnings(tab).is_empty() { tab.click("Meet the kits") }
    expect warnings(tab) == [erases] and tab.is_focused("Cancel")
    expect ["crosses", "marks"].all(key => tab.stored(:local, key) == other.stored(:local, key))
  }

  tab.click("Meet the kits")
  expect tab.count(css("dialog")) == 0 and notes(tab) == []
}
