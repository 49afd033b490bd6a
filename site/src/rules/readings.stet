// What the player knows of each animal's genes, as it's shown under the animal.
import ./album { heir }
import ./cards { Card }
import ./debts { Copies }
import ./game { Game }
import ./genes { Gene, Sex }
import ./levels { Level }

// How the player came to know the second copy.
pub type Source = look | papers | tending

pub data Reading { key gene: Gene, copies: Copies, source: Source }

pub data Subject { card: Card, readings: List<Reading> }

// An animal of which nothing is known beyond its card.
pub fn Subject.of(card: Card, level: Level) -> Subject {
  readings = level.genes().map(gene => {
    has_papers = card.clues.at(gene) is :both(_, _) and not gene.blends()
    Reading {
      gene,
      copies: Copies.on(card, gene),
      source: if has_papers { :papers } else { :look },
    }
  })

  Subject { card, readings }
}

// A parent in the album, with the debts that were found while tending it.
pub fn parent(game: Game, at: Size, sex: Sex) -> Subject? {
  parents = try game.album[at].parents
  var subject = Subject.of(parents.of(sex), game.level)
  for edit reading in subject.readings {
    if not was_tended(game, at, reading.gene) { continue }
    owed = Copies.owed(game.album, reading.gene, at, sex)
    if owed != reading.copies { (reading.copies, reading.source) = (owed, :tending) }
  }

  subject
}

pub fn was_tended(game: Game, at: Int, gene: Gene) -> Bool {
  game.visits.get(at) is some(visit) and visit.chores.has(gene)
}
