import random
import test_tabs { BrowserTab, css, open_tab, wait }
import ../playing { beads, open_litter, open_phone, propose, saved_game, start, store_game, tend }
import ../rules/game { Game, max_number }
import ../rules/levels { Level }
import ../rules/walkthrough { play_visit, right_picks }

with test_tabs

test "each chore makes the pair younger, and uncovers one gene" {
  tab = open_tab("/")
  propose(tab, "Holly", "Bram")
  expect tab.count(css(".scene .creature.old")) == 2 and tab.is_focused(css("#stage"))
  expect beads(tab, ".tree", "Holly")[0] == "Spots: spotted, and may hide plain"

  // Gus is plain, so both of his spotted parents hide that.
  tab.click("Bathe them")
  expect tab.count(css(".scene .creature.grown")) == 2 and tab.count(css(".onward")) == 0
  expect tab.is_disabled("Bathe them")
  expect beads(tab, ".tree", "Holly")[0] == "Spots: spotted, hiding plain (a debt)"

  tab.click("Rub their brows")
  expect tab.count(css(".scene .creature.newborn")) == 2
  expect tab.texts(css(".finding")) == [
    "Holly looks spotted, but has to be hiding plain.",
    "Bram looks spotted, but has to be hiding plain.",
    "Holly is hornless, hiding horned, as you knew.",
    "Bram is hornless, hiding horned, as you knew.",
  ]
}

test "the paddock names the heir, on whichever side the line runs" {
  tab = open_tab("/")
  propose(tab, "Holly", "Bram")
  expect tab.has_text(css(".lead"), "Holly's parents will owe it")
  tend(tab)
  propose(tab, "Effie", "Colt")
  expect tab.has_text(css(".lead"), "Colt's parents will owe it")
}

// The style sheet draws the label's first letter as a capital.
test "each chore turns the season back, and the paddock says how much time is left" {
  tab = open_tab("/")
  propose(tab, "Holly", "Bram")
  expect tab.texts(css(".season")) == ["winter, and they're old"]

  tab.click("Bathe them")
  expect tab.texts(css(".season, .lead"))
    == ["autumn, and they're grown", "They're growing younger. There's time for one more chore."]

  tab.click("Rub their brows")
  expect tab.texts(css(".season, .lead")) == [
    "spring, and they're newborn",
    "They're newborn. Holly was born into this family, "
      + "and takes every hidden debt back to the next parents.",
  ]
}

// The rest test that the paddock holds still, when a chore is pressed twice by finger or by key.

// Taps the middle of a button, and then the same spot on the screen, whatever is there by then.
fn tap_twice(tab: BrowserTab, label: Str) {
  button = tab.bounding_box(label)
  for _ in 0..2 {
    page = tab.bounding_box(css(".page"))
    (x, y) = (button.x + button.width / 2.0, button.y + button.height / 2.0)
    tab.finger_down(css(".page"), x - page.x, y - page.y)
    tab.finger_up()
    wait(500ms)
  }
}

test "on a phone, tapping a chore again does nothing, and all that follows is on the screen" {
  set_time_limit(2m)
  (level, number, doe, buck) =
    each(("Mountain", 99_999, "Olive", "Ivo"), ("Moor", 54, "Edie", "Tam"))
  tab = open_phone(390, 844)
  start(tab, level, number)
  propose(tab, doe, buck)
  wait(1s)
  tap_twice(tab, "Bathe them")
  expect saved_game(tab).visit().chores == [:spots]

  tap_twice(tab, "Part their wool")
  expect saved_game(tab).visit().chores == [:spots, :coat]
  expect tab.texts(css(".findings b")) == ["Spots", "Coat"] and tab.is_visible(css(".onward"))
  for box in tab.bounding_boxes(css(".findings p, .onward")) {
    expect box.y >= 0.0 and box.y + box.height <= 844.0
  }
}

// A run takes seconds, so its game, its scrolling and its chores come from a few seeds.
test "in any window and at any visit, no chore moves the buttons on the screen" {
  set_time_limit(5m)
  (width, height) = each((320, 568), (390, 844), (844, 390), (768, 1024), (960, 600), (1280, 800))
  var rng = random.new(width + each(0..3))
  var game = Game(Level.all[rng.below(3)], 1 + rng.below(max_number))
  for _ in 0..rng.below(game.level.visits) { play_visit(edit game) }
  game.propose(right_picks(game)[0])

  tab = open_phone(width, height)
  store_game(tab, game)
  tab.scroll_by(css(".scene"), 0.0, F64(rng.below(300)))
  for _ in 0..2 {
    open = tab.count(css(".chore:not(.done)"))
    chore = css(".chore:nth-child({1 + rng.below(open)} of :not(.done))")

    // A chore can also take away the notice about a damaged save, or bring one about a full
    // storage.
    trouble = rng.below(5)
    tab.set_storage_full(false)
    if trouble == 0 { tab.store(:local, "game", "damaged") }
    tab.set_storage_full(trouble == 1)
    tab.hover(chore)
    wait(500ms)
    buttons = tab.bounding_boxes(css(".chore"))
    tab.tap(chore)
    wait(500ms)
    expect tab.count(css(".chore:not(.done)")) == open - 1
    expect tab.bounding_boxes(css(".chore")) == buttons
  }
}

test "Enter twice on the second chore leaves its finding, and Tab goes on to tucking them in" {
  tab = open_litter("Mountain", 99_999)
  propose(tab, "Olive", "Ivo")
  tab.click("Bathe them")
  tab.press_in("Part their wool", "enter")
  tab.press("enter")
  expect tab.is_visible("Olive is ink, hiding rust, as you knew.")
  tab.press("tab")
  tab.press("enter")
  expect tab.is_visible("Visit 2 of 4")
}

test "whichever chores are done by key, the focus stays, and pressing or holding it does no more" {
  set_time_limit(2m)
  (level, key) = (each(Level.all), each("enter", "space"))
  var game = Game(level, 1)
  game.propose(right_picks(game)[0])

  tab = open_tab("/")
  count = level.gene_count - 1
  first = each(0..count)
  for step in 1..count {
    store_game(tab, game)
    for done, place in [first, (first + step) % count] {
      chore = css(".chore:nth-child({place + 1})")
      tab.press_in(chore, key)
      tended = saved_game(tab)
      expect tended.visit().chores.size == done + 1

      tab.key_down(key)
      for _ in 0..2 { tab.key_repeat(key) }
      tab.key_up(key)
      expect saved_game(tab) == tended and tab.is_focused(chore)
    }

    tab.press("tab")
    expect tab.is_focused(css(".onward"))
  }
}
