// Choosing a doe and a buck, and how long a choice lasts.
import test_tabs { open_tab }
import ./playing { choose, names, pass_fair, propose, store_game }
import ./rules/game { Game }
import ./rules/walkthrough { moments }

with test_tabs

test "an animal that's picked stands in the tree, until it's swapped or let go" {
  tab = open_tab("/")
  expect names(tab, ".pen") == ["Ada", "Bess", "Holly", "Bram", "Dill", "Elm"]
  choose(tab, "Dill")
  expect tab.is_visible("Now pick a doe from the top row.") and tab.is_disabled("Propose this pair")
  choose(tab, "Ada")
  choose(tab, "Bess")
  expect names(tab, ".vacancy") == ["Bess", "Dill"]
  choose(tab, "Dill")
  expect names(tab, ".vacancy") == ["Bess"]
}

test "a second tab follows the game, and drops a choice from a fair that has gone" {
  first = open_tab("/")
  second = open_tab("/")
  choose(second, "Ada")
  choose(second, "Dill")
  pass_fair(first, "Holly", "Bram")
  expect second.is_visible("Visit 2 of 2") and names(second, ".vacancy") == []

  propose(second, "Effie", "Colt")
  first.click("Bathe them")
  expect second.is_disabled("Bathe them") and not second.is_disabled("Rub their brows")
}

test "a refusal in another tab leaves this one's crosses and choice alone" {
  first = open_tab("/")
  second = open_tab("/")
  first.click("Cross out Elm")
  choose(first, "Holly")
  propose(second, "Ada", "Bram")
  expect names(first, ".crossed-out") == ["Elm"] and names(first, ".vacancy") == ["Holly"]
}

test "whatever another tab saves, a choice and a cross last just as long as their fair is open" {
  set_time_limit(2m)
  ours = moments(Game(:meadow, 161))
  saves = ours + moments(Game(:moor, 161))
  tab = open_tab("/")
  for shown in ours.filter(game => game.stage == :choosing) {
    (picked, crossed) = (shown.visit().fair.does[0].name, shown.visit().fair.bucks[2].name)
    for newest in saves {
      store_game(tab, shown)
      if names(tab, ".vacancy") == [] { choose(tab, picked) }
      if names(tab, ".crossed-out") == [] { tab.click("Cross out {crossed}") }

      store_game(tab, newest)
      is_open = newest.stage == :choosing and newest.level == :meadow and newest.at() == shown.at()
      kept: List<Text> = if is_open { [picked, crossed] } else { [] }
      expect names(tab, ".vacancy") + names(tab, ".crossed-out") == kept
    }
  }
}
