// Short ways to write animals in tests.
import ./album { Generation, Parents }
import ./cards { Card, Clue }
import ./genes { Allele, Sex, per_gene }

// Each word is an allele that shows, as in "spotted", or both copies, as in "hornless/horned".
pub fn card(name: Str, sex: Sex, words: Str) -> Card {
  Card {
    name,
    sex,
    clues: per_gene(gene => {
      for word in words.words() {
        (first, second) = word.cut('/')
        stronger = allele(first)
        if stronger.gene != gene { continue }
        return if second is some(weaker) {
          :both(stronger, allele(weaker))
        } else {
          :shows(stronger)
        }
      }

      Clue.unseen
    }),
  }
}

pub fn doe(name: Str, words: Str) -> Card { card(name, :doe, words) }
pub fn buck(name: Str, words: Str) -> Card { card(name, :buck, words) }

pub fn allele(name: Str) -> Allele {
  Allele.from_name(name) else panic("no allele is called {name}")
}

// A generation whose line goes on through the mother.
pub fn family(mother: Card, father: Card, litter: [Card]) -> Generation {
  Generation { parents: Parents { mother, father }, litter, line: :doe }
}

pub fn unmet(line: Sex) -> Generation { Generation { parents: none, litter: [], line } }
