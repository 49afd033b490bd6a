import test_tabs { BrowserTab, css, open_tab, wait }
import ../playing { choose, drawn_beads, names, open_litter, pass_fair, propose, start }

with test_tabs

test "the ledger lists what each kit is owed" {
  tab = open_tab("/")
  expect tab.texts(css(".ledger .debt")) == [
    "spotted from either",
    "plain from both",
    "horned from both",
    "hornless from either",
    "curly from one, straight from the other",
    "curly from both",
  ]
  expect tab.texts(css(".ledger li small"))
    == ["Nell, Gwen, Digby", "Gus", "Nell", "Gwen, Digby, Gus", "Nell, Gwen", "Digby, Gus"]
}

// A tended "?" in the tree can be narrower than this.
test "the hint says what a question mark can be at the fair" {
  expect open_tab("/").texts(css(".verdict p")) == [
    "Pick a doe and a buck who can pay every debt. "
      + "At the fair, a “?” can be the same as the bead above it, or anything that bead hides.",
  ]
}

test "a wrong pair is refused with every reason, and is remembered" {
  tab = open_tab("/")
  propose(tab, "Bess", "Elm")
  reasons: List<Text> = [
    "Horns: Nell is horned, so her father has to pass on horned. Elm can only give hornless.",
    "Fleece: Nell is wavy, so one parent has to pass on straight. Neither of these two can.",
  ]
  expect tab.texts(css(".objection")) == reasons

  // Trying out another pair gives nothing away until it's proposed.
  choose(tab, "Dill")
  expect tab.count(css(".objection")) == 0 and not tab.is_disabled("Propose this pair")
  choose(tab, "Elm")
  expect tab.texts(css(".objection")) == reasons and tab.is_disabled("Propose this pair")
}

// Each stall that's shown as refused, and what it says.
fn refusals(tab: BrowserTab) -> List<Text> {
  said = tab.texts(css(".stall .refusal"))
  expect said.size == tab.count(css(".stall.refused"))
  List.filled_by(said.size, at => "{names(tab, ".stall.refused")[at]}: {said[at]}")
}

test "a refused pair's stalls look refused, and the other pen shows who has been tried" {
  tab = open_tab("/")
  propose(tab, "Ada", "Bram")
  expect refusals(tab) == ["Ada: Refused with Bram", "Bram: Refused with Ada"]
  propose(tab, "Bess", "Elm")
  expect refusals(tab) == ["Bess: Refused with Elm", "Elm: Refused with Bess"]

  tab.reload()
  expect refusals(tab) == []
  choose(tab, "Ada")
  expect refusals(tab) == ["Bram: Refused with Ada"]
  for name in ["Ada", "Elm"] { choose(tab, name) }
  expect refusals(tab) == ["Bess: Refused with Elm"]

  // Neither of the chosen two looks refused, since they haven't been tried together.
  choose(tab, "Ada")
  expect refusals(tab) == ["Bess: Refused with Elm", "Bram: Refused with Ada"]

  pass_fair(tab, "Holly", "Bram")
  choose(tab, "Effie")
  expect refusals(tab) == []
}

test "the right pair takes its place in the tree" {
  tab = open_tab("/")
  propose(tab, "Holly", "Bram")
  expect names(tab, ".tree") == ["Agnes", "Finn", "Holly", "Bram", "Nell", "Gwen", "Digby", "Gus"]
  expect tab.count(css(".vacancy")) == 0 and tab.count(css(".pen")) == 0
}

test "the ledger's beads are the ones that its words name" {
  tab = open_tab("/")
  beads = [1, 2].map(at => "[data-gene=fleece] li:first-child .bead:nth-child({at})")
  expect drawn_beads(tab, [beads[0], beads[1]]) == ["curly", "straight"]
  expect tab.count(css("[data-gene=horns] li:first-child .bead.horned")) == 2
  expect tab.count(css("[data-gene=horns] li:last-child .bead")) == 1
}

test "the founders are repeated at the fair once they can rule anyone out" {
  tab = open_tab("/")
  tab.resize(390, 800)
  start(tab, "Moor", 5)
  expect tab.count(css(".founders")) == 0
  pass_fair(tab, "Una", "Dill")
  expect tab.texts(css(".founders p")) == ["The father has to be the founders' grandson."]
  expect tab.texts(css(".founders b")) == ["Cicely", "Sage"]
}

test "the founders are repeated when their ears can rule out a great-granddaughter" {
  tab = open_tab("/")
  tab.resize(390, 800)
  start(tab, "Mountain", 172)
  pass_fair(tab, "Una", "Bram")
  propose(tab, "Zinnia", "Rowan")
  expect tab.texts(css(".objection")) == [
    "Ears: Zinnia would be the founders' great-granddaughter (their daughter's son's daughter), "
      + "and would have to be pure lop. The founders can't hand that down.",
  ]
  expect tab.texts(css(".founders p"))
    == ["The mother has to be the founders' great-granddaughter (their daughter's son's daughter)."]
}

test "on a phone, a new fair arrives with the bucks' beads in view, clear of the prompt" {
  set_time_limit(2m)
  (tab, height) = (open_tab("/"), each(568, 667, 844))
  tab.resize(390, height)
  start(tab, "Mountain", 161)
  pass_fair(tab, "Bryony", "Dill", "Part their wool", "Whistle to them")
  wait(1s)
  gate = tab.bounding_box(css(".gate"))
  expect gate.y + gate.height <= F64(height) + 1.0
  for beads in tab.bounding_boxes(css(".pen .beads")) {
    expect beads.y >= 0.0 and beads.y + beads.height <= gate.y
  }
}

test "on a phone, the gate covers no stall wherever the page is scrolled to" {
  set_time_limit(2m)
  tab = open_tab("/")
  tab.resize(390, 844)
  if each(false, true) { propose(tab, "Bess", "Elm") }
  tab.focus("Cross out Ada")
  for _ in 0..4 {
    gate = tab.bounding_box(css(".gate"))
    expect not tab.bounding_boxes(css(".stall")).any(stall => stall.overlaps(gate))
    tab.scroll_by(css(".ledger"), 0.0, -120.0)
    wait(1s)
  }
}

const not_both =
  "This pair could have either kit, but not both. Each parent has only two copies to share out."

test "a litter that's too varied is narrowed to the two kits that clash" {
  tab = open_litter("Mountain", 3)
  propose(tab, "Dot", "Basil")
  expect tab.texts(css(".objection")) == ["Coat: Quill is honey, and Yarrow is snow. {not_both}"]
}

test "a clash that needs the heir's hidden debt says what that is" {
  tab = open_litter("Moor", 54)
  pass_fair(tab, "Edie", "Tam")
  propose(tab, "Dot", "Monty")
  expect tab.texts(css(".objection"))
    == ["Coat: Cob is honey, and Tam is ink but owes his descendants a hidden snow. {not_both}"]
}

test "the prompt asks for a buck once a doe is chosen, and then about the pair" {
  tab = open_tab("/")
  choose(tab, "Holly")
  expect tab.texts(css(".verdict p")) == ["Now pick a buck from the bottom row."]
  choose(tab, "Bram")
  expect tab.texts(css(".verdict p")) == ["Could Holly and Bram have had every kit?"]
}

test "each of the ledger's headings says how its gene is inherited" {
  tab = open_litter("Mountain", 161)
  expect tab.texts(css(".ledger h3 small")) == [
    "Spotted hides plain",
    "Hornless hides horned",
    "One of each is wavy",
    "Darker hides paler",
    "Perky hides lop",
  ]
}
