// Checks every pair at a fair against the model, down to the words of each reason.
import ./album { Generation, Parents }
import ./game { Game, PuzzleNumber }
import ./genes { Gene, Sex }
import ./levels { Level }
import ./model { Animal, Beads, Page, can_be_born, either }
import ./walkthrough { Choice, all_picks, take_and_tend }
import ./words

// What a refusal may say of a kit, and the beads that it could then have.
data Told { opening: Text, sex: Sex, options: List<Beads>, is_debt: Bool = false }

fn their(sex: Sex) -> Str {
  if sex == :doe { "her" } else { "his" }
}

fn by_its_card(kit: Animal, gene: Gene, has_papers: Bool) -> Told {
  beads = kit.options[0]
  look = match gene {
    :fleece => if beads.top == beads.second { beads.top } else { "wavy" }
    _ if has_papers => beads.described()
    :ears => "{beads.top}-eared"
    else => beads.top
  }

  Told { opening: "{kit.name} is {look}", sex: kit.sex, options: kit.options }
}

fn kits_told(album: [Generation], at: Size, gene: Gene) -> List<Told> {
  pages = model.pages(album, gene)
  var told = pages[at].kits.map(kit => by_its_card(kit, gene, false))
  if at == 0 { return told }

  line = pages[at - 1].line
  heir = pages[at - 1].parent(line)
  parents = album[at - 1].parents else panic("the heir hasn't been met")
  seen = by_its_card(heir, gene, parents.of(line).clues.at(gene) is :both(_, _))
  told.push(seen)

  // A debt is only hidden if the heir can't be pure.
  owed = model.possible(pages[..at], at - 1, line)
  if owed != heir.options and owed.all(beads => beads.second != beads.top) {
    hidden = either(owed.map(beads => beads.second))
    opening = "{seen.opening} but owes {their(line)} descendants a hidden {hidden}"
    told.push(Told { opening, sex: line, options: owed, is_debt: true })
  }

  told
}

fn could_give(parent: Animal, gene: Gene) -> List<Text> {
  model.ranking(gene).filter(bead => parent.options.any(beads => beads.has(bead)))
}

fn mismatches(kit: Told, page: Page, gene: Gene) -> List<Text> {
  var sentences = List<Text>()
  needs = model.ranking(gene).filter(bead => kit.options.any(beads => beads.has(bead)))
  for parent in [page.mother, page.father] {
    // A son has no ear gene from his father.
    if gene == :ears and kit.sex == :buck and parent.sex == :buck { continue }

    gives = could_give(parent, gene)
    if needs.any(bead => gives.has(bead)) { continue }
    role = if parent.sex == :doe { "mother" } else { "father" }
    sentences.push(
      "{kit.opening}, so {their(kit.sex)} {role} has to pass on {either(needs)}. "
        + "{parent.name} can only give {either(gives)}."
    )
  }

  on_offer = could_give(page.mother, gene) + could_give(page.father, gene) + ["y"]
  for wanted in [kit.options[..1].map(beads => beads.top), kit.options.map(beads => beads.second)] {
    if wanted.any(bead => on_offer.has(bead)) { continue }
    sentences.push(
      "{kit.opening}, so one parent has to pass on {either(wanted)}. Neither of these two can."
    )
  }

  sentences
}

fn blame_of_the_founders(pages: [Page], at: Size, gene: Gene) -> Text {
  line = pages[at].line
  child = if line == :doe { "daughter" } else { "son" }
  kin = ["", "grand", "great-grand", "great-great-grand"][pages.size - 2 - at]
  way = match "{kin}{child}" {
    _ if gene != :ears => ""
    "grandson" => " (their daughter's son)"
    "granddaughter" => " (their son's daughter)"
    "great-granddaughter" => " (their daughter's son's daughter)"
    else => ""
  }

  owed = model.possible(pages[..=at], at, line)
  (top, seconds) = (owed[0].top, owed.map(beads => beads.second))
  needed = if seconds == ["y"] or (seconds.size > 1 and seconds.has(top)) {
    top
  } else if top == "curly" and seconds == ["straight"] {
    "wavy, from curly and straight"
  } else {
    Beads { top, second: either(seconds) }.described()
  }

  "{pages[at].parent(line).name} would be the founders' {kin}{child}{way}, "
    + "and would have to be {needed}. The founders can't hand that down."
}

fn can_have(page: Page, kits: [Told]) -> Bool {
  page.mother.options.any(mother => page.father.options.any(father => {
    kits.all(kit => kit.options.any(beads => can_be_born(beads, mother, father)))
  }))
}

// Tries every set of kits, and tells of the smallest that clash. A debt has to be needed.
fn clashes(kits: [Told], page: Page) -> List<Text> {
  var sets: List<List<Told>> = [[]]
  for kit in kits { sets.append(sets.map(set => set + [kit])) }
  clashing = sets.filter(set => not can_have(page, set))
  costs = clashing.map(set => 2 * set.size + set.count(kit => kit.is_debt))

  var sentences = List<Text>()
  for at, set in clashing {
    if costs[at] != costs.min() { continue }
    sentence = match set.map(kit => kit.opening) {
      [first, second] => "{first}, and {second}. This pair could have either kit, but not both."
      [first, second, third] => {
        "{first}, {second}, and {third}. This pair could have each kit, but not all of them."
      }
      else => panic("{set.size} kits clash")
    }

    sentences.push("{sentence} Each parent has only two copies to share out.")
  }

  sentences
}

// Every sentence that would be a true reason why this gene rules out the parents of page `at`.
fn true_reasons(album: [Generation], at: Size, gene: Gene) -> List<Text> {
  pages = model.pages(album, gene)
  if model.is_explained(pages[..=at]) { return [blame_of_the_founders(pages, at, gene)] }

  page = pages[at]
  kits = kits_told(album, at, gene)
  if kits.all(kit => can_have(page, [kit])) { return clashes(kits, page) }
  kits.flat_map(kit => mismatches(kit, page, gene))
}

// Checks each pair at the game's fair, and returns the reasons that were given.
fn check_fair(game: Game) -> List<Text> {
  all_picks(game).flat_map(pick => {
    fair = game.visit().fair
    var album = copy game.album
    album[game.at()].parents = Parents {
      mother: fair.does[pick.doe],
      father: fair.bucks[pick.buck],
    }

    at_fault = Gene.all.filter(gene => not model.is_explained(model.pages(album, gene)))

    var trial = copy game
    expect trial.propose(pick) == at_fault.is_empty()
    found = game.objections_to(pick)
    expect found.map(objection => objection.gene) == at_fault
    for objection in found {
      expect true_reasons(album, game.at(), objection.gene).has(words.objection(objection))
    }

    found.map(words.objection)
  })
}

fn check_game(level: Level, number: PuzzleNumber, choices: [Choice]) -> List<Text> {
  var game = Game(level, number), said = List<Text>()
  for choice in choices[..level.visits] {
    said.append(check_fair(game))
    take_and_tend(edit game, choice)
    game.tuck_in()
  }

  said
}

test "a pair is refused for just the genes that the model can't explain, and in true words" (
  level: Level,
  number: PuzzleNumber,
  choices: [Choice; 4],
) {
  set_time_limit(2m)
  _ = check_game(level, number, choices)
}

test "the model's check meets every kind of reason" {
  set_time_limit(2m)
  var said = List<Text>()
  for number in 1..=20 {
    said.append(check_game(:mountain, number, [Choice { pair: 0, chore: 0 }; 4]))
  }

  for words_of_a_kind in [
    "her mother has to", "her father has to", "his mother has to", "his father has to",
    "Neither of these two can", "descendants a hidden", "-eared, so", "is pure", "but not both",
    "founders' son", "founders' granddaughter,", "(their ",
  ] {
    expect said.any(sentence => sentence.contains(words_of_a_kind))
  }
}
