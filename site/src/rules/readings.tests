import ./game { PuzzleNumber }
import ./model { Animal, Beads }
import ./walkthrough { Choice, take_and_tend }
import ./words

fn beads_of(copies: Copies) -> List<Beads> {
  copies.weaker.map(second => Beads { top: copies.stronger.name, second: second.name })
}

fn model_sentence(animal: Animal, found: [Beads]) -> Text {
  (name, shown, seconds) = (animal.name, found[0].top, found.map(beads => beads.second))
  if animal.options is [known] {
    "{name} is {known.described()}, as you knew."
  } else if seconds == [shown] {
    "{name} has to be pure {shown}."
  } else if not seconds.has(shown) {
    "{name} looks {shown}, but has to be hiding {model.either(seconds)}."
  } else {
    "{name} isn't certain to be hiding anything."
  }
}

test "every chore of a game says what's possible, and the tree and the ledger keep to it" (
  level: Level,
  number: PuzzleNumber,
  choices: [Choice; 4],
) {
  var game = Game(level, number), found = List<(Size, Sex, Gene, List<Beads>)>()
  for at, choice in choices[..level.visits] {
    take_and_tend(edit game, choice)
    for gene in game.visit().chores {
      for sex in Sex.all {
        subject = parent(game, at, sex) else panic("there is no pair to tend")
        is_debt = subject.reading(gene).source == :tending
        family = model.pages(game.album, gene)
        possible = model.possible(family, at, sex)
        expect words.finding(subject.card.name, subject.copies(gene), is_debt)
          == model_sentence(family[at].parent(sex), possible)
        found.push((at, sex, gene, possible))
      }
    }

    game.tuck_in()
    for (earlier, sex, gene, possible) in found {
      subject = parent(game, earlier, sex) else panic("a parent has gone")
      if game.stage == :finished {
        expect beads_of(subject.copies(gene)) is [revealed] and possible.has(revealed)
        continue
      }

      expect beads_of(subject.copies(gene)) == possible
      if earlier == at and sex == game.album[at].line {
        line = copy accounts(game)[Int(gene)].entries[0]
        expect line.kits[0] == subject.card.name and line.debt == subject.copies(gene).debt()
      }
    }
  }
}

// The ledger's words for a kit that may have any of these beads.
fn model_debt(options: [Beads]) -> Text {
  (top, seconds) = (options[0].top, options.map(beads => beads.second))
  if seconds == ["y"] { return "{top} from the mother" }
  if seconds == [top] { return "{top} from both" }
  if seconds.has(top) { return "{top} from either" }
  "{top} from one, {model.either(seconds)} from the other"
}

test "each fair's ledger words every kit's debt as the model does, and warns of an unchecked heir" (
  level: Level,
  number: PuzzleNumber,
  choices: [Choice; 4],
) {
  var game = Game(level, number), as_it_was = List<Generation>()
  for at, choice in choices[..level.visits] {
    expect accounts(game).map(account => account.gene) == Gene.all[..level.gene_count]
    for account in accounts(game) {
      var kits = copy model.pages(game.album, account.gene)[at].kits
      var unchecked: Text? = none
      if at > 0 {
        (family, line) = (model.pages(as_it_was, account.gene), game.album[at - 1].line)
        var heir = copy family[at - 1].parent(line)
        if game.visits[at - 1].chores.has(account.gene) {
          heir.options = model.possible(family, at - 1, line)
        } else if heir.options.size > 1 {
          unchecked = heir.name
        }

        kits.push(heir)
      }

      lines = account.entries.flat_map(entry => {
        entry.kits.map(name => "{name}: {words.debt(entry.debt)}")
      })

      expect lines.sorted() == kits.map(kit => "{kit.name}: {model_debt(kit.options)}").sorted()
      expect account.unchecked?.card.name == unchecked
    }

    take_and_tend(edit game, choice)
    as_it_was = game.album
    game.tuck_in()
  }
}
