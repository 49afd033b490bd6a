import ./album { Parents, with_parents }
import ./cards { Clue }
import ./game { PuzzleNumber }
import ./genes { per_gene }
import ./solver
import ./walkthrough { right_picks }
import ./words

// How one visit is played: which right pair is taken, and which chore comes first.
data Choice { pair: u8, chore: u8 }

// The model gives the parent papers for each second copy in turn, and asks whether the fair would
// have accepted that animal.
fn model_copies(game: Game, gene: Gene, sex: Sex) -> Copies {
  parents = game.album[game.at()].parents else panic("there is no pair to tend")
  card = parents.of(sex)
  on_card = Copies.on(card, gene)
  weaker = on_card.weaker.filter(second => {
    papers = Clue.both(on_card.stronger, second)
    clues = per_gene(other => if other == gene { papers } else { card.clues.at(other) })
    tried = match sex {
      :doe => Parents { ..parents, mother: Card { ..card, clues } }
      :buck => Parents { ..parents, father: Card { ..card, clues } }
    }

    pages = with_parents(game.album, game.at(), tried)
    not solver.couples(pages, gene, pages.size - 1).is_empty()
  })

  Copies { ..on_card, weaker }
}

fn model_sentence(card: Card, gene: Gene, copies: Copies) -> Text {
  (name, shown) = (card.name, copies.stronger)
  if Copies.on(card, gene).weaker.size == 1 {
    "{name} is {words.copies(copies)}, as you knew."
  } else if copies.weaker.all(second => second == shown) {
    "{name} has to be pure {shown.name}."
  } else if not copies.weaker.has(shown) {
    "{name} looks {shown.name}, but has to be hiding {words.any_of(copies.weaker)}."
  } else {
    "{name} isn't certain to be hiding anything."
  }
}

test "every chore of a game says what's possible, and the tree and the ledger keep to it" (
  level: Level,
  number: PuzzleNumber,
  choices: [Choice; 4],
) {
  var game = Game(level, number), found = List<(Size, Sex, Gene, Copies)>()
  for at, choice in choices[..level.visits] {
    picks = right_picks(game)
    game.propose(picks[Int(choice.pair) % picks.size])
    for turn in 0..Gene.all.size { game.tend(Gene.all[(turn + choice.chore) % Gene.all.size]) }
    for gene in game.visit().chores {
      for sex in Sex.all {
        subject = parent(game, at, sex) else panic("there is no pair to tend")
        is_debt = subject.readings[Int(gene)].source == :tending
        copies = model_copies(game, gene, sex)
        expect words.finding(subject.card.name, subject.copies(gene), is_debt)
          == model_sentence(subject.card, gene, copies)
        found.push((at, sex, gene, copies))
      }
    }

    game.tuck_in()
    for (earlier, sex, gene, copies) in found {
      subject = parent(game, earlier, sex) else panic("a parent has gone")
      if game.stage == :finished {
        expect subject.copies(gene).weaker is [revealed] and copies.weaker.has(revealed)
        continue
      }

      expect subject.copies(gene) == copies
      if earlier == at and sex == game.album[at].line {
        line = copy accounts(game)[Int(gene)].entries[0]
        expect line.kits[0] == subject.card.name and line.debt == copies.debt()
      }
    }
  }
}
