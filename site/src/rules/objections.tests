import ./samples { buck, doe, family, unmet }
import ./words

const only_two = "Each parent has only two copies to share out."

fn said(album: [Generation], at: Size = 0) -> List<Text> {
  objections(album, at, Gene.all).map(words.objection)
}

test "a pair that could be the parents meets no objection" {
  expect said([family(doe("Ada", "spotted"), buck("Bo", "plain"), [doe("Pip", "plain")])]) == []
}

test "each gene at fault has its own objection" {
  mother = doe("Ada", "plain hornless")
  father = buck("Bo", "plain hornless/hornless")
  expect said([family(mother, father, [doe("Pip", "spotted horned")])]) == [
    "Pip is spotted, so one parent has to pass on spotted. Neither of these two can.",
    "Pip is horned, so her father has to pass on horned. Bo can only give hornless.",
  ]
}

test "a son's ears are blamed on his mother, and a daughter's can be on her father" {
  (mother, father) = (doe("Ada", "lop"), buck("Bo", "perky"))
  expect said([family(mother, father, [buck("Rue", "perky")])])
    == ["Rue is perky-eared, so his mother has to pass on perky. Ada can only give lop."]
  expect said([family(mother, father, [doe("Pip", "lop")])])
    == ["Pip is lop-eared, so her father has to pass on lop. Bo can only give perky."]
}

test "a hidden debt is named when looks alone would do" {
  parents = family(doe("Ada", "ink"), buck("Bo", "snow"), [doe("Pip", "honey")])
  album = [parents, family(doe("Cleo", "ink"), buck("Dan", "snow"), [])]
  expect said(album, at: 1) == [
    "Ada is ink but owes her descendants a hidden honey, so her father has to pass on ink or honey. "
      + "Dan can only give snow.",
  ]
  expect objections(album, 1, [:coat])[0].reason.is_subtle()
}

test "a litter can be too varied for one pair" {
  kits = [doe("Pip", "ink"), doe("Quill", "rust"), doe("Rue", "honey")]
  album = [family(doe("Ada", "ink"), buck("Bo", "honey"), kits)]
  expect said(album) == [
    "Quill is rust, and Rue is honey. This pair could have either kit, but not both. {only_two}",
  ]
  expect objections(album, 0, [:coat])[0].reason.is_subtle()
}

// No litter that's dealt has papers, but a save may.
test "three kits are named when the pair could have any two" {
  kits = [
    doe("Pip", "ink/rust"), doe("Quill", "ink"), doe("Rue", "ink/honey"), doe("Una", "ink/snow"),
  ]
  expect said([family(doe("Ada", "ink"), buck("Bo", "ink"), kits)]) == [
    "Pip is ink, hiding rust, Rue is ink, hiding honey, and Una is ink, hiding snow. "
      + "This pair could have each kit, but not all of them. {only_two}",
  ]
}

test "an heir's hidden debt is only named if the clash needs it" {
  below = family(doe("Ada", "rust"), buck("Bo", "snow"), [doe("Pip", "snow")])
  ending = "This pair could have either kit, but not both. {only_two}"
  expect said([below, family(doe("Cleo", "ink"), buck("Dan", "ink"), [doe("Rue", "honey")])], at: 1)
    == ["Rue is honey, and Ada is rust. {ending}"]

  ink = family(doe("Ada", "ink"), buck("Bo", "snow"), [doe("Pip", "snow")])
  above = family(doe("Cleo", "ink"), buck("Dan", "ink/honey"), [doe("Rue", "rust")])
  expect said([ink, above], at: 1)
    == ["Rue is rust, and Ada is ink but owes her descendants a hidden snow. {ending}"]
}

test "the founders are blamed for what they can't hand down" {
  parents = family(doe("Ada", "hornless"), buck("Bo", "horned"), [doe("Pip", "horned")])
  founders = family(doe("Eve", "hornless/hornless"), buck("Adam", "hornless/hornless"), [])
  expect said([parents, founders]) == [
    "Ada would be the founders' daughter, and would have to be hornless, hiding horned. "
      + "The founders can't hand that down.",
  ]
  expect said([parents, unmet(:doe), founders]) == []
}

test "an heir's papers are quoted, since its look alone wouldn't explain the objection" {
  parents = family(doe("Ada", "spotted/spotted"), buck("Bo", "plain"), [])
  expect said([parents, family(doe("Cleo", "plain"), buck("Dan", "spotted"), [])], at: 1)
    == ["Ada is pure spotted, so her mother has to pass on spotted. Cleo can only give plain."]
}
