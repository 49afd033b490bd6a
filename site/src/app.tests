import test_tabs { css, open_tab }
import ./playing { finish_first_puzzle, names, play_through, propose, start }

with test_tabs

test "the page opens on a litter and the founders, with nobody in between" {
  tab = open_tab("/")
  expect names(tab, ".tree") == ["Agnes", "Finn", "Nell", "Gwen", "Digby", "Gus"]
  expect tab.count(css(".unmet")) == 2 and tab.count(css(".vacancy")) == 2
  expect tab.has_text(css(".tree"), "The mother has to be the founders' granddaughter.")
}

test "clicking about at random never breaks the page" {
  set_time_limit(2m)
  tab = open_tab("/")
  stage = each(0..4)
  if stage == 1 { propose(tab, "Holly", "Bram") }
  if stage == 2 { finish_first_puzzle(tab) }
  if stage == 3 {
    propose(tab, "Bess", "Bram")
    tab.click("Squares")
  }

  tab.run_random_steps(30)
  expect tab.count(css(".tree")) == 1
}

test "every stage of the largest puzzle fits a phone" {
  set_time_limit(2m)
  tab = open_tab("/")
  tab.resize(360, 740)
  start(tab, "Mountain", 7)
  expect not tab.overflows_horizontally(css("html"))
  expect not tab.overflows_horizontally(css(".stall:first-child:has(.doe)"))
  play_through(tab, :mountain, 7)
  expect not tab.overflows_horizontally(css("html"))
}
