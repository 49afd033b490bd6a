// What the fair shows when a pair couldn't have had the kits. Refusals by the founders are in
// founders.tests.
import test_tabs { BrowserTab, css, open_tab }
import ../playing { choose, names, open_litter, pass_fair, propose }

with test_tabs

test "a wrong pair is refused with every reason, and is remembered" {
  tab = open_tab("/")
  propose(tab, "Bess", "Elm")
  reasons: List<Text> = [
    "Horns: Nell is horned, so her father has to pass on horned. Elm can only give hornless.",
    "Fleece: Nell is wavy, so one parent has to pass on straight. Neither of these two can.",
  ]
  expect tab.texts(css(".objection")) == reasons

  // Trying out another pair gives nothing away until it's proposed.
  choose(tab, "Dill")
  expect tab.count(css(".objection")) == 0 and not tab.is_disabled("Propose this pair")
  choose(tab, "Elm")
  expect tab.texts(css(".objection")) == reasons and tab.is_disabled("Propose this pair")
}

// Each stall that's shown as refused, and what it says.
fn refusals(tab: BrowserTab) -> List<Text> {
  said = tab.texts(css(".stall .refusal"))
  expect said.size == tab.count(css(".stall.refused"))
  List.filled_by(said.size, at => "{names(tab, ".stall.refused")[at]}: {said[at]}")
}

test "a refused pair's stalls look refused, and the other pen shows who has been tried" {
  tab = open_tab("/")
  propose(tab, "Ada", "Bram")
  expect refusals(tab) == ["Ada: Refused with Bram", "Bram: Refused with Ada"]
  propose(tab, "Bess", "Elm")
  expect refusals(tab) == ["Bess: Refused with Elm", "Elm: Refused with Bess"]

  tab.reload()
  expect refusals(tab) == []
  choose(tab, "Ada")
  expect refusals(tab) == ["Bram: Refused with Ada"]
  for name in ["Ada", "Elm"] { choose(tab, name) }
  expect refusals(tab) == ["Bess: Refused with Elm"]

  // Neither of the chosen two looks refused, since they haven't been tried together.
  choose(tab, "Ada")
  expect refusals(tab) == ["Bess: Refused with Elm", "Bram: Refused with Ada"]

  pass_fair(tab, "Holly", "Bram")
  choose(tab, "Effie")
  expect refusals(tab) == []
}

const not_both =
  "This pair could have either kit, but not both. Each parent has only two copies to share out."

test "a litter that's too varied is narrowed to the two kits that clash" {
  tab = open_litter("Mountain", 3)
  propose(tab, "Dot", "Basil")
  expect tab.texts(css(".objection")) == ["Coat: Quill is honey, and Yarrow is snow. {not_both}"]
}

test "a clash that needs the heir's hidden debt says what that is" {
  tab = open_litter("Moor", 54)
  pass_fair(tab, "Edie", "Tam")
  propose(tab, "Dot", "Monty")
  expect tab.texts(css(".objection"))
    == ["Coat: Cob is honey, and Tam is ink but owes his descendants a hidden snow. {not_both}"]
}
