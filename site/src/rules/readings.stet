// What the player knows of each animal's genes, as it's shown under the animal.
import ./cards { Card }
import ./debts { Copies, Entry }
import ./game { Game }
import ./genes { Gene, Sex }
import ./levels { Level }
import ./lineage { Life }

// How the player came to know the second copy.
pub type Source = look | papers | tending

pub data Reading { key gene: Gene, copies: Copies, source: Source }

pub data Subject { card: Card, readings: List<Reading> }

// An animal of which nothing is known beyond its card.
pub fn Subject.of(card: Card, level: Level) -> Subject {
  readings = level.genes().map(gene => {
    has_papers = card.clues.at(gene) is :both(_, _) and not gene.blends()
    Reading {
      gene,
      copies: Copies.on(card, gene),
      source: if has_papers { :papers } else { :look },
    }
  })

  Subject { card, readings }
}

// A parent in the album, with the debts that were found while tending it.
pub fn parent(game: Game, at: Size, sex: Sex) -> Subject? {
  parents = try game.album[at].parents
  var subject = Subject.of(parents.of(sex), game.level)
  for edit reading in subject.readings {
    if not was_tended(game, at, reading.gene) { continue }
    owed = Copies.owed(game.album, reading.gene, at, sex)
    if owed != reading.copies { (reading.copies, reading.source) = (owed, :tending) }
  }

  if game.household(at) is some(household) { subject.reveal(household.parent(sex)) }
  subject
}

pub fn litter(game: Game, at: Size) -> List<Subject> {
  var kits = game.album[at].litter.map(card => Subject.of(card, game.level))
  if game.household(at) is some(household) {
    for place, life in household.litter { kits[place].reveal(life) }
  }

  kits
}

// Turns over the beads that were still hidden when the game ended.
fn Subject.reveal(edit self, life: Life) {
  for edit reading in @readings { reading.copies = Copies.of([life.genome.at(reading.gene)]) }
}

pub fn was_tended(game: Game, at: Int, gene: Gene) -> Bool {
  game.visits.get(at) is some(visit) and visit.chores.has(gene)
}

// What the waiting litter is owed for one gene. If the heir wasn't tended for it and could be
// hiding something, `unchecked` has its name.
pub data Account { key gene: Gene, entries: List<Entry>, unchecked: Text? }

pub fn accounts(game: Game) -> List<Account> {
  at = game.at()
  heir = if at > 0 { parent(game, at - 1, game.album[at - 1].line) } else { none }
  var kits = litter(game, at)
  if heir is some(subject) { kits.insert(0, subject) }

  game.level.genes().map(gene => {
    is_unchecked = heir is some(subject)
      and subject.copies(gene).is_open()
      and not was_tended(game, at - 1, gene)
    Account {
      gene,
      entries: debts.ledger(kits.map(kit => (kit.card.name, kit.copies(gene)))),
      unchecked: if is_unchecked { kits[0].card.name } else { none },
    }
  })
}

// A level's genes are the first few of all the genes, so a gene's number is its place.
pub fn Subject.copies(self, gene: Gene) -> read Copies { @readings[Int(gene)].copies }
