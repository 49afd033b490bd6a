// What the player knows of each animal's genes, as it's shown under the animal.
import ./album { as_tended, could_have }
import ./cards { Card }
import ./debts { Copies, Entry }
import ./game { Game, remembers }
import ./genes { Allele, Gene, Sex }
import ./levels { Level }
import ./lineage { Life }

// How the player came to know the second copy.
pub type Source = look | papers | tending

pub data Reading { key gene: Gene, copies: Copies, source: Source }

pub data Subject { card: Card, readings: List<Reading> }

// An animal of which nothing is known beyond its card.
pub fn Subject.of(card: Card, level: Level) -> Subject {
  claim result.card == card and result.readings.size == level.gene_count
  claim every place, reading in result.readings {
    Int(reading.gene) == place and every second: Allele {
      reading.copies.weaker.has(second) == card.could_have(reading.gene, second)
    }
  }

  readings = level.genes().map(gene => {
    has_papers = card.clues.at(gene) is :both(_, _) and not gene.blends()
    Reading {
      gene,
      copies: Copies.on(card, gene),
      source: if has_papers { :papers } else { :look },
    }
  })

  Subject { card, readings }
}

// A parent in the album, with what was found while tending it. That's judged by the album as it was
// then, so a later arrival doesn't change it.
pub fn parent(game: Game, at: Size, sex: Sex) -> Subject? {
  claim (result is none) == (game.album[at].parents is none)

  // A chore rules out no copy that the animal could have, and leaves open none that it can't.
  claim if result is some(subject) and game.stage != :finished {
    every gene: Gene, second: Allele {
      if game.level.uses(gene) and was_tended(game, at, gene) {
        subject.copies(gene).weaker.has(second)
          == could_have(as_tended(game.album, at), gene, at, sex, second)
      }
    }
  }

  // A gene that wasn't tended gives nothing away.
  claim if result is some(subject) and game.stage != :finished {
    every gene: Gene, second: Allele {
      is_untended = at >= game.visits.size or not game.visits[at].chores.has(gene)
      if game.level.uses(gene) and is_untended {
        subject.copies(gene).weaker.has(second) == subject.card.could_have(gene, second)
      }
    }
  }

  // The copy that's revealed at the end is one that a chore would have left open.
  claim if result is some(subject) and game.stage == :finished {
    every gene: Gene, second: Allele {
      if game.level.uses(gene) and subject.copies(gene).weaker.has(second) {
        could_have(as_tended(game.album, at), gene, at, sex, second)
      }
    }
  }

  parents = try game.album[at].parents
  var subject = Subject.of(parents.of(sex), game.level)
  subject.readings = subject.readings.map(reading => {
    if not was_tended(game, at, reading.gene) { return reading }
    found = Copies.possible(as_tended(game.album, at), reading.gene, at, sex)
    is_debt = found != reading.copies and not found.is_open()
    Reading { ..reading, copies: found, source: if is_debt { :tending } else { reading.source } }
  })

  if game.household(at) is some(household) { subject.reveal(household.parent(sex)) }
  subject
}

// A finding is never taken back. At any later point of the game, its gene still counts as tended,
// and it's judged by just the album that the player had when the chore was done.
pub proof fn a_finding_lasts(then: Game, later: Game, gene: Gene) {
  require then.stage == :tending and then.visit().chores.has(gene) and remembers(later, then)

  claim was_tended(later, then.at(), gene) and as_tended(later.album, then.at()) == then.album
}

pub fn litter(game: Game, at: Size) -> List<Subject> {
  var kits = game.album[at].litter.map(card => Subject.of(card, game.level))
  if game.household(at) is some(household) {
    for place, life in household.litter { kits[place].reveal(life) }
  }

  kits
}

// Turns over the beads that were still hidden when the game ended.
fn Subject.reveal(edit self, life: Life) {
  for edit reading in @readings { reading.copies = Copies.of([life.genome.at(reading.gene)]) }
}

pub fn was_tended(game: Game, at: Int, gene: Gene) -> Bool {
  game.visits.get(at) is some(visit) and visit.chores.has(gene)
}

// What the waiting litter is owed for one gene. If the heir wasn't tended for it and could be
// hiding something, `unchecked` has its name.
pub data Account { key gene: Gene, entries: List<Entry>, unchecked: Text? }

pub fn accounts(game: Game) -> List<Account> {
  at = game.at()
  heir = if at > 0 { parent(game, at - 1, game.album[at - 1].line) } else { none }
  var kits = litter(game, at)
  if heir is some(subject) { kits.insert(0, subject) }

  game.level.genes().map(gene => {
    is_unchecked = heir is some(subject)
      and subject.copies(gene).is_open()
      and not was_tended(game, at - 1, gene)
    Account {
      gene,
      entries: debts.ledger(kits.map(kit => (kit.card.name, kit.copies(gene)))),
      unchecked: if is_unchecked { kits[0].card.name } else { none },
    }
  })
}

// A level's genes are the first few of all the genes, so a gene's number is its place.
pub fn Subject.copies(self, gene: Gene) -> read Copies { @readings[Int(gene)].copies }
