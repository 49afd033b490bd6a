// Penciling guesses into the beads of the game that's being played.
import ./notes
import ./play
import ./rules/cards { Card }
import ./rules/genes { Allele, Gene }
import ./rules/pencil { Column }
import ./rules/readings { Subject }

// One gene's beads, with the mark that shows on them.
pub fn column(subject: Subject, gene: Gene) -> Column {
  noted = notes.marks.get(play.phase, subject.card.name, gene)
  Column.of(play.current, subject.card, subject.reading(gene), noted)
}

// Pencils a copy into a bead, or with none, rubs its mark out.
pub fn pencil_in(card: Card, gene: Gene, guess: Allele?) {
  // A mark is only a note.
  claim never uses Storage.set except [notes.set_mark]
  claim never uses play.make
  claim never uses play.start

  // If this tab has missed a save, the game may be another, or the bead may have been settled.
  shown = copy play.phase
  play.read_again()
  if not play.phase.follows(shown) { return }

  offer = pencil.offer(play.current, card, gene)
  is_on_offer = if guess is some(allele) { offer.has(allele) } else { not offer.is_empty() }
  if is_on_offer { notes.set_mark(play.phase, card.name, gene, guess) }
}
