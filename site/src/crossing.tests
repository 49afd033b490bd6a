// Crossing out, and what becomes of the crosses through reloads, other tabs and damage.
import random { Rng }
import test_tabs { BrowserTab, css, open_tab }
import ./playing {
  choose, names, open_litter, pass_fair, pass_on, propose, saved_game, sleep_through, start,
  two_browsers,
}

with test_tabs

fn crossed(tab: BrowserTab) -> Text { names(tab, ".crossed-out").join(" ") }

fn chosen(tab: BrowserTab) -> Text { names(tab, ".vacancy").join(" ") }

test "crossing an animal out lets it go, and picking it takes the cross away" {
  tab = open_tab("/")
  choose(tab, "Ada")
  tab.click("Cross out Ada")
  tab.click("Cross out Elm")
  expect names(tab, ".crossed-out") == ["Ada", "Elm"] and names(tab, ".vacancy") == []
  choose(tab, "Ada")
  expect names(tab, ".crossed-out") == ["Elm"]
  tab.click("Cross out Elm")
  expect names(tab, ".crossed-out") == []
}

test "crosses come back after a reload, until the litter is started again" {
  tab = open_tab("/")
  for name in ["Ada", "Elm"] { tab.click("Cross out {name}") }
  tab.reload()
  expect crossed(tab) == "Ada Elm" and tab.stored(:local, "game") is none
  tab.click("New litter")
  expect tab.texts(css("dialog .warning")) == ["This erases your crosses and pencil marks."]
  tab.click("Cancel")

  choose(tab, "Ada")
  tab.reload()
  expect crossed(tab) == "Elm" and chosen(tab) == ""
  propose(tab, "Ada", "Bram")
  tab.reload()
  expect crossed(tab) == "Elm" and crossed(open_tab("/")) == "Elm"

  start(tab, "Meadow", 161)
  expect crossed(tab) == ""
  tab.reload()
  expect crossed(tab) == ""
}

test "tabs share their crosses, and one lets go of an animal that another had chosen" {
  (first, second) = (open_tab("/"), open_tab("/"))
  for name in ["Ada", "Bram"] { choose(second, name) }
  first.click("Cross out Ada")
  expect crossed(second) == "Ada" and chosen(second) == "Bram"
  first.click("Cross out Ada")
  expect crossed(second) == "" and chosen(second) == "Bram"

  first.click("Cross out Elm")
  choose(second, "Elm")
  expect crossed(first) == "" and chosen(second) == "Elm"
}

test "a cross that a tab slept through costs it neither its move nor its ribbon" {
  (sleeper, awake) = two_browsers()
  for name in ["Holly", "Bram"] { choose(sleeper, name) }
  awake.click("Cross out {each("Elm", "Holly")}")
  sleep_through(sleeper, awake)
  sleeper.click("Propose this pair")
  expect sleeper.is_visible("Holly and Bram fit the family")
  expect saved_game(sleeper).visits[0].refused == []
}

test "a tab that slept through a refusal and some crosses adds its own to them" {
  (sleeper, awake) = two_browsers()
  propose(awake, "Ada", "Bram")
  for name in ["Bess", "Elm"] { awake.click("Cross out {name}") }
  sleep_through(sleeper, awake)
  for name in ["Bess", "Dill"] { sleeper.click("Cross out {name}") }
  expect crossed(sleeper) == "Bess Dill Elm" and saved_game(sleeper) == saved_game(awake)
}

test "a cross at the first fair changes nothing at the second" {
  (sleeper, awake) = two_browsers()
  pass_fair(awake, "Holly", "Bram")
  awake.click("Cross out Una")
  sleep_through(sleeper, awake)
  sleeper.click("Cross out Bess")
  expect sleeper.is_visible("Visit 2 of 2") and crossed(sleeper) == "Una"
  sleeper.reload()
  expect sleeper.is_visible("Visit 2 of 2") and crossed(sleeper) == "Una"
}

test "no cross or choice in an earlier try at a litter changes the crosses of the next" {
  (sleeper, awake) = two_browsers()
  sleeper.click("Cross out Elm")
  start(awake, "Meadow", 161)
  for name in ["Ada", "Elm"] { awake.click("Cross out {name}") }
  sleep_through(sleeper, awake)
  match each(0..3) {
    0 => sleeper.click("Cross out Bess")
    1 => sleeper.click("Cross out Elm")
    else => choose(sleeper, "Ada")
  }

  sleeper.reload()
  expect crossed(sleeper) == "Ada Elm"
}

test "crosses that outlive their fair in the storage never show at another" {
  tab = open_litter("Meadow", 161)
  tab.click("Cross out Elm")
  stale = tab.stored(:local, "crosses")
  start(tab, "Meadow", 161)
  tab.store(:local, "crosses", stale)
  tab.reload()
  expect crossed(tab) == ""
}

test "a fair's crosses don't come back when the first puzzle stands in for a damaged save" {
  tab = open_tab("/")
  tab.click("Cross out Elm")
  if each(true, false) { propose(tab, "Holly", "Bram") } else { start(tab, "Moor", 5) }
  tab.store(:local, "game", "damaged")
  tab.reload()
  expect tab.is_visible("Meadow, litter 161") and crossed(tab) == ""
}

test "damaged crosses are passed over in silence, and the game keeps its refusal" {
  tab = open_tab("/")
  propose(tab, "Ada", "Bram")
  tab.click("Cross out Elm")
  whole = tab.stored(:local, "crosses") else panic("no cross was saved")
  tab.store(:local, "crosses", each(whole.first_bytes(whole.size - 3), "", "[7]", "null"))
  tab.reload()
  expect crossed(tab) == "" and tab.count(css(".warning")) == 0
  for name in ["Ada", "Bram"] { choose(tab, name) }
  expect tab.is_visible("Ada and Bram can't be the parents.")

  tab.click("Cross out Elm")
  tab.reload()
  expect crossed(tab) == "Elm"
}

test "with a full storage, crosses work in their own tab, and nothing is said of them" {
  (tab, roomy) = (open_tab("/"), open_tab("/", browser: "roomy"))
  tab.set_storage_full(true)
  for each_tab in [tab, roomy] {
    for name in ["Ada", "Bess", "Elm"] { each_tab.click("Cross out {name}") }
    choose(each_tab, "Ada")
  }

  expect crossed(tab) == "Bess Elm" and tab.screen() == roomy.screen()
}

test "a cross doesn't take a tab that can't save back to its last saved game" {
  tab = open_tab("/")
  propose(tab, "Ada", "Bram")
  tab.click("Cross out Elm")
  tab.set_storage_full(true)
  pass_fair(tab, "Holly", "Bram")
  for name in ["Una", "Cob"] { tab.click("Cross out {name}") }
  expect tab.is_visible("Visit 2 of 2") and crossed(tab) == "Una Cob"
}

type Stall = Int where 0 <= it < 6
type Press = cross(Stall) | choose(Stall)
type Step = press(Press) | refuse | go_on | restart | reload

// The rules for crosses in Meadow 161. `closed` counts the fairs that have closed, in any game.
data Model { visit: Size = 0, closed: Int = 0, crossed: List<Text> = [] }

const pens: List<Text> = ["Ada Bess Holly Bram Dill Elm", "Effie Olive Una Cob Colt Jasper"]

fn Model.name(self, stall: Stall) -> Text { pens[@visit].words().list()[stall] }

fn Model.shown(self) -> Text {
  pens[@visit].words().list().filter(name => @crossed.has("{name}")).join(" ")
}

fn Model.set(edit self, name: Str, is_crossed: Bool) {
  @crossed.retain(other => other != name)
  if is_crossed { @crossed.push(name) }
}

// Crosses out or chooses an animal in a tab that shows `seen`. That only counts if its fair is
// still the open one.
fn press(tab: BrowserTab, how: Press, seen: Model, edit model: Model) {
  save = tab.stored(:local, "game")
  (name, is_crossed) = match how {
    :cross(stall) => (seen.name(stall), not seen.crossed.has(seen.name(stall)))
    :choose(stall) => (seen.name(stall), false)
  }

  if how is :cross(_) { tab.click("Cross out {name}") } else { choose(tab, name) }
  if seen.closed == model.closed { model.set(name, is_crossed) }
  expect tab.stored(:local, "game") == save
}

fn take_step(tab: BrowserTab, step: Step, edit model: Model) {
  match step {
    :press(how) => press(tab, how, copy model, edit model)
    :refuse => {
      propose(tab, model.name(0), model.name(3))
      for stall in [0, 3] { model.set(model.name(stall), false) }
    }
    :go_on if model.visit == 0 => {
      pass_fair(tab, "Holly", "Bram")
      model = Model { visit: 1, closed: model.closed + 1 }
    }
    :go_on | :restart => {
      start(tab, "Meadow", 161)
      model = Model { closed: model.closed + 1 }
    }
    :reload => tab.reload()
  }

  expect crossed(tab) == model.shown()
  expect names(tab, ".vacancy").all(name => not model.crossed.has(name))
}

fn any_press(edit rng: Rng) -> Press {
  if rng.chance(0.7) { :cross(rng.below(6)) } else { :choose(rng.below(6)) }
}

fn any_steps(edit rng: Rng) -> List<Step> {
  others: List<Step> = [:refuse, :go_on, :restart, :reload]
  List.filled_by(4, _ => {
    if rng.chance(0.6) { Step.press(any_press(edit rng)) } else { others[rng.below(others.size)] }
  })
}

// A run takes seconds, so the steps come from a few seeds, and not from the test's parameters.
test "whatever a tab has heard and missed, the crosses are the model's, and leave the game alone" {
  set_time_limit(2m)
  (sleeper, awake) = two_browsers()
  var model = Model {}, rng = random.new(each(0..20))
  for step in any_steps(edit rng) {
    take_step(awake, step, edit model)
    pass_on(sleeper, awake, true)
    expect crossed(sleeper) == model.shown()
  }

  seen = copy model
  for step in any_steps(edit rng) { take_step(awake, step, edit model) }
  sleep_through(sleeper, awake)
  press(sleeper, any_press(edit rng), seen, edit model)
  sleeper.reload()
  expect crossed(sleeper) == model.shown()
}
