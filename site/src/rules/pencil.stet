// Which beads can be penciled, and with what. It goes by what the player has been shown.
import ./cards { Card }
import ./debts { Copies }
import ./game { Game }
import ./genes { Allele, Gene, Pair }
import ./readings { Reading, Subject }

// One gene's two beads, with what can be penciled into the second, and what has been.
pub type Column {
  pub readonly reading: Reading,
  pub readonly offer: List<Allele>,
  pub readonly mark: Allele?,
}
  // Whatever has been saved, a mark that shows is one that its bead could hold.
  claim @mark is not some(allele) or (@offer.has(allele) and @reading.copies.weaker.has(allele))

// `noted` is the last copy that was penciled here. A chore rubs it out by taking it off the offer.
pub fn Column.of(game: Game, card: Card, reading: Reading, noted: Allele?) -> Column {
  claim result.reading == reading
  claim if takes_pencil(game, card) and reading.copies.weaker.size > 1 {
    result.offer == reading.copies.weaker
  } else {
    result.offer.is_empty()
  }

  claim result.mark
    == (if noted is some(allele) and result.offer.has(allele) { noted } else { none })

  is_open = takes_pencil(game, card) and reading.copies.weaker.size > 1
  offer: List<Allele> = if is_open { reading.copies.weaker } else { [] }
  mark = if noted is some(allele) and offer.has(allele) { noted } else { none }
  Column { reading, offer, mark }
}

// The two beads as the player takes them to be.
pub fn Column.guessed(self) -> Copies {
  claim every pair: Pair {
    result.allows(pair)
      == (@reading.copies.allows(pair) and (@mark is none or @mark == pair.weaker()))
  }

  if @mark is some(allele) {
    Copies { ..@reading.copies, weaker: [allele] }
  } else {
    @reading.copies
  }
}

// Whether the animal is in the pens or is a parent in the tree, in a game that's still going.
fn takes_pencil(game: Game, card: Card) -> Bool {
  claim result == (game.stage != :finished and (is_in_pens(game, card) or is_parent(game, card)))

  is_for_sale = game.stage == :choosing and game.visit().fair.pen(card.sex).has(card)
  is_for_sale or (game.stage != :finished and generation_of(game, card) is not none)
}

spec fn is_in_pens(game: Game, card: Card) -> Bool {
  fair = game.visits[game.visits.size - 1].fair
  game.stage == :choosing and (fair.does.has(card) or fair.bucks.has(card))
}

spec fn is_parent(game: Game, card: Card) -> Bool {
  any page in game.album {
    page.parents is some(parents) and (parents.mother == card or parents.father == card)
  }
}

fn generation_of(game: Game, card: Card) -> Size? {
  game.album.find_where(page => page.parents is some(parents) and parents.of(card.sex) == card)
}

// What this animal's bead offers now, for a tab that drew it some moves ago.
pub fn offer(game: Game, card: Card, gene: Gene) -> List<Allele> {
  require game.level.uses(gene)

  // An animal in the pens gives away nothing but its card.
  claim if not is_parent(game, card) and not result.is_empty() {
    every second: Allele { result.has(second) == card.could_have(gene, second) }
  }

  subject = match generation_of(game, card) {
    some(at) => readings.parent(game, at, card.sex) else panic("the parent has gone")
    none => Subject.of(card, game.level)
  }

  Column.of(game, card, subject.reading(gene), none).offer
}
