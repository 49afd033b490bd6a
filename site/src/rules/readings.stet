// What the player knows of each animal's genes, as it's shown under the animal.
import ./album { Generation, Pedigree, as_tended, could_have, explains }
import ./cards { Card }
import ./debts { Copies, Entry, lists }
import ./game { Game, remembers }
import ./genes { Allele, Gene, Pair, Sex }
import ./levels { Level }
import ./lineage { Life }

part proofs/readings

// How the player came to know the second copy.
pub type Source = look | papers | tending

pub data Reading { key gene: Gene, copies: Copies, source: Source }

pub data Subject { card: Card, readings: List<Reading> }

// A level's genes are the first few of all the genes, so a gene's number is its place.
pub fn Subject.reading(self, gene: Gene) -> read Reading { @readings[Int(gene)] }

pub fn Subject.copies(self, gene: Gene) -> read Copies { @reading(gene).copies }

// Whether there's a column of beads for each of the level's genes, with the card's look on top.
pub spec fn Subject.looks_like(self, card: Card, level: Level) -> Bool {
  @card == card and @readings.size == level.gene_count and every place, reading in @readings {
    Int(reading.gene) == place and card.clues.at(reading.gene).puts_on_top(reading.copies.stronger)
  }
}

// An animal of which nothing is known beyond its card.
pub fn Subject.of(card: Card, level: Level) -> Subject {
  claim result.card == card and result.readings.size == level.gene_count
  claim every place, reading in result.readings {
    Int(reading.gene) == place and every second: Allele {
      reading.copies.weaker.has(second) == card.could_have(reading.gene, second)
    }
  }

  claim if card.is_dealt_for(level) { result.looks_like(card, level) }

  readings = level.genes().map(gene => {
    has_papers = card.clues.at(gene) is :both(_, _) and not gene.blends()
    Reading {
      gene,
      copies: Copies.on(card, gene),
      source: if has_papers { :papers } else { :look },
    }
  })

  Subject { card, readings }
}

// A parent in the album, with what was found while tending it. That's judged by the album as it was
// then, so a later arrival doesn't change it.
pub fn parent(game: Game, at: Size, sex: Sex) -> Subject? {
  claim (result is none) == (game.album[at].parents is none)
  claim if result is some(subject) and game.album[at].parents is some(parents) {
    subject.looks_like(parents.of(sex), game.level)
  }

  // In the finished tree, the beads are the revealed pedigree's own.
  claim if result is some(subject) and game.revealed() is some(pedigree) {
    every reading in subject.readings {
      reading.copies.are_just(pedigree.at(reading.gene)[at].parent(sex))
    }
  }

  // A chore rules out no copy that the animal could have, and leaves open none that it can't.
  claim if result is some(subject) and game.stage != :finished {
    every gene: Gene, second: Allele {
      if game.level.uses(gene) and was_tended(game, at, gene) {
        subject.copies(gene).weaker.has(second)
          == could_have(as_tended(game.album, at), gene, at, sex, second)
      }
    }
  }

  // A gene that wasn't tended gives nothing away.
  claim if result is some(subject) and game.stage != :finished {
    every gene: Gene, second: Allele {
      is_untended = at >= game.visits.size or not game.visits[at].chores.has(gene)
      if game.level.uses(gene) and is_untended {
        subject.copies(gene).weaker.has(second) == subject.card.could_have(gene, second)
      }
    }
  }

  // The copy that's revealed at the end is one that a chore would have left open.
  claim if result is some(subject) and game.stage == :finished {
    every gene: Gene, second: Allele {
      if game.level.uses(gene) and subject.copies(gene).weaker.has(second) {
        could_have(as_tended(game.album, at), gene, at, sex, second)
      }
    }
  }

  parents = try game.album[at].parents
  prove parents.of(sex).is_dealt_for(game.level)
  var subject = Subject.of(parents.of(sex), game.level)
  subject.readings = subject.readings.map(reading => {
    if not was_tended(game, at, reading.gene) { return reading }
    found = Copies.possible(as_tended(game.album, at), reading.gene, at, sex)
    prove parents.of(sex).clues.at(reading.gene).puts_on_top(found.stronger)
    is_debt = found != reading.copies and not found.is_open()
    Reading { ..reading, copies: found, source: if is_debt { :tending } else { reading.source } }
  })

  prove subject.looks_like(parents.of(sex), game.level)
  if game.household(at) is some(household) { subject.reveal(household.parent(sex)) }
  subject
}

// A finding is never taken back. At any later point of the game, its gene still counts as tended,
// and it's judged by just the album that the player had when the chore was done.
pub proof fn a_finding_lasts(then: Game, later: Game, gene: Gene) {
  require then.stage == :tending and then.visit().chores.has(gene) and remembers(later, then)

  claim was_tended(later, then.at(), gene) and as_tended(later.album, then.at()) == then.album
}

pub fn litter(game: Game, at: Size) -> List<Subject> {
  claim result.size == game.album[at].litter.size
  claim every place, kit in result { kit.looks_like(game.album[at].litter[place], game.level) }

  // Until the end, a kit gives away nothing but its card.
  claim if game.stage != :finished {
    every kit in result {
      every reading in kit.readings {
        every second: Allele {
          reading.copies.weaker.has(second) == kit.card.could_have(reading.gene, second)
        }
      }
    }
  }

  // Then its beads are the ones that the album shows it getting from its parents.
  claim if game.household(at) is some(household) {
    every place, kit in result {
      every reading in kit.readings {
        reading.copies.are_just(household.litter[place].genome.at(reading.gene))
      }
    }
  }

  var kits = game.album[at].litter.map(card => Subject.of(card, game.level))
  if game.household(at) is some(household) {
    for place, life in household.litter { kits[place].reveal(life) }
  }

  kits
}

// Turns over the beads that were still hidden when the game ended.
fn Subject.reveal(edit self, life: Life) {
  claim @card == old @card and @readings.size == old @readings.size
  claim every place, reading in @readings {
    reading.gene == old @readings[place].gene
      and reading.copies.are_just(life.genome.at(reading.gene))
  }

  for edit reading in @readings { reading.copies = Copies.of([life.genome.at(reading.gene)]) }
}

// Anyone can check the finished tree by its beads alone. Each kit, and each heir, has one bead of
// every gene from its mother's two and the other from its father's.
pub proof fn every_bead_comes_from_a_parent(
  game: Game,
  at: Size,
  gene: Gene,
  mother: Subject,
  father: Subject,
  kit: Subject,
) {
  require game.stage == :finished and at < game.album.size and game.level.uses(gene)
  require parent(game, at, :doe) == mother and parent(game, at, :buck) == father
  require litter(game, at).has(kit)
    or (at > 0 and parent(game, at - 1, game.album[at - 1].line) == kit)

  claim any pair: Pair {
    kit.copies(gene).are_just(pair)
      and has_bead(mother.copies(gene), pair.from_mother)
      and has_bead(father.copies(gene), pair.from_father)
  }

  if game.revealed() is some(pedigree) and game.household(at) is some(household) {
    couple = pedigree.at(gene)[at]
    prove mother.copies(gene).are_just(couple.mother)
      and father.copies(gene).are_just(couple.father)
    if litter(game, at).find(kit) is some(place) {
      pair = household.litter[place].genome.at(gene)
      prove kit.copies(gene).are_just(pair)
      prove couple.can_have(pair)
    } else {
      pair = pedigree.at(gene)[at - 1].parent(game.album[at - 1].line)
      prove kit.copies(gene).are_just(pair)
      prove couple.can_have(pair)
    }
  }
}

spec fn has_bead(copies: Copies, allele: Allele) -> Bool {
  copies.stronger == allele or copies.weaker == [allele]
}

// The parent who is one of the waiting kits. The first litter has none.
fn waiting_heir(game: Game) -> Subject? {
  at = game.at()
  if at > 0 { parent(game, at - 1, game.album[at - 1].line) } else { none }
}

// Every kit that the fair's pair would have had, with the heir first.
pub fn waiting(game: Game) -> List<Subject> {
  kits = litter(game, game.at())
  if waiting_heir(game) is some(heir) { [heir] + kits } else { kits }
}

pub fn was_tended(game: Game, at: Int, gene: Gene) -> Bool {
  game.visits.get(at) is some(visit) and visit.chores.has(gene)
}

// What the waiting litter is owed for one gene. The heir is `unchecked` if it wasn't tended for
// that gene, and could be hiding something.
pub data Account { key gene: Gene, entries: List<Entry>, unchecked: Subject? }

pub fn accounts(game: Game) -> List<Account> {
  spec at_fair = game.visits.size - 1
  claim result.size == game.level.gene_count
  claim every place, account in result { Int(account.gene) == place }

  // Every kit is listed, the heir too, with the debt of the beads that it has in the tree.
  claim every account in result {
    every kit in litter(game, at_fair) {
      lists(account.entries, kit.card.name, kit.copies(account.gene).debt())
    }
  }

  claim if at_fair > 0 and parent(game, at_fair - 1, game.album[at_fair - 1].line) is some(kit) {
    every account in result {
      lists(account.entries, kit.card.name, kit.copies(account.gene).debt())
    }
  }

  // The ledger has just as many names as there are kits.
  claim every account in result {
    account.entries.sum(entry => entry.kits.size)
      == game.album[at_fair].litter.size + min(at_fair, 1)
  }

  // The ledger never asks for what the real parents might not have.
  claim if game.stage != :finished {
    every pedigree: Pedigree {
      if explains(pedigree, game.album) {
        every account in result {
          every entry in account.entries {
            entry.debt.is_paid_by(pedigree.at(account.gene)[at_fair])
          }
        }
      }
    }
  }

  at = game.at()
  kits = waiting(game)

  prove every pedigree: Pedigree, gene: Gene {
    if game.stage != :finished and explains(pedigree, game.album) and game.level.uses(gene) {
      every kit in kits { kit.copies(gene).debt().is_paid_by(pedigree.at(gene)[at]) }
    }
  } by {
    prove every kit in litter(game, at) {
      kit.copies(gene).debt().is_paid_by(pedigree.at(gene)[at])
    } by {
      a_kits_debt_is_true(game, pedigree, gene, kit)
    }

    if waiting_heir(game) is some(heir) { an_heirs_debt_is_true(game, pedigree, gene, heir) }
  }

  game.level.genes().map(gene => {
    // After the first fair, the first of the kits is the heir.
    is_unchecked = at > 0 and kits[0].copies(gene).is_open() and not was_tended(game, at - 1, gene)
    Account {
      gene,
      entries: ledger_of(kits, gene),
      unchecked: if is_unchecked { kits[0] } else { none },
    }
  })
}

fn ledger_of(kits: [Subject], gene: Gene) -> List<Entry> {
  proved require every kit in kits { Int(gene) < kit.readings.size }
  claim every kit in kits { lists(result, kit.card.name, kit.copies(gene).debt()) }
  claim result.sum(entry => entry.kits.size) == kits.size
  claim every entry in result {
    any kit in kits { kit.copies(gene).debt() == entry.debt }
  }

  debts.ledger(kits.map(kit => (kit.card.name, kit.copies(gene))))
}
