import test_tabs { css, open_tab, wait }
import ../playing { choose, names, pass_fair, propose, start }

with test_tabs

// A tended "?" in the tree can be narrower than this.
test "the hint says what a question mark can be at the fair" {
  expect open_tab("/").texts(css(".verdict p")) == [
    "Pick a doe and a buck who can pay every debt. "
      + "At the fair, a “?” can be the same as the bead above it, or anything that bead hides.",
  ]
}

test "the prompt asks for a buck once a doe is chosen, and then about the pair" {
  tab = open_tab("/")
  choose(tab, "Holly")
  expect tab.texts(css(".verdict p")) == ["Now pick a buck from the bottom row."]
  choose(tab, "Bram")
  expect tab.texts(css(".verdict p")) == ["Could Holly and Bram have had every kit?"]
}

test "the right pair takes its place in the tree" {
  tab = open_tab("/")
  propose(tab, "Holly", "Bram")
  expect names(tab, ".tree") == ["Agnes", "Finn", "Holly", "Bram", "Nell", "Gwen", "Digby", "Gus"]
  expect tab.count(css(".vacancy")) == 0 and tab.count(css(".pen")) == 0
}

test "on a phone, a new fair arrives with the bucks' beads in view, clear of the prompt" {
  set_time_limit(2m)
  (tab, height) = (open_tab("/"), each(568, 667, 844))
  tab.resize(390, height)
  start(tab, "Mountain", 161)
  pass_fair(tab, "Bryony", "Dill", "Part their wool", "Whistle to them")
  wait(1s)
  gate = tab.bounding_box(css(".gate"))
  expect gate.y + gate.height <= F64(height) + 1.0
  for beads in tab.bounding_boxes(css(".pen .beads")) {
    expect beads.y >= 0.0 and beads.y + beads.height <= gate.y
  }
}

test "on a phone, the gate covers no stall wherever the page is scrolled to" {
  set_time_limit(2m)
  tab = open_tab("/")
  tab.resize(390, 844)
  if each(false, true) { propose(tab, "Bess", "Elm") }
  tab.focus("Cross out Ada")
  for _ in 0..4 {
    gate = tab.bounding_box(css(".gate"))
    expect not tab.bounding_boxes(css(".stall")).any(stall => stall.overlaps(gate))
    tab.scroll_by(css(".ledger"), 0.0, -120.0)
    wait(1s)
  }
}
