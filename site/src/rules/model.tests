// A slow model of heredity, written from the field guide. It reads the cards in an album and calls
// none of the game's rules, so that one slip can't change both.
import ./album { Generation }
import ./cards { Card }
import ./genes { Gene, Sex }

// An animal's two copies of a gene, with the one that shows on top. A buck's second ear is "y".
pub data Beads { top: Text, second: Text }

// An animal, and all the beads of one gene that it might have.
pub data Animal { name: Text, sex: Sex, options: List<Beads> }

// A generation. `line` is the sex of the parent who was born to the next older one.
pub data Page { mother: Animal, father: Animal, kits: List<Animal>, line: Sex }

pub fn Page.parent(self, sex: Sex) -> edit Animal {
  if sex == :doe { @mother } else { @father }
}

pub fn ranking(gene: Gene) -> List<Text> {
  match gene {
    :spots => ["spotted", "plain"]
    :horns => ["hornless", "horned"]
    :fleece => ["curly", "straight"]
    :coat => ["ink", "rust", "honey", "snow"]
    :ears => ["perky", "lop"]
  }
}

pub fn all_beads(gene: Gene, sex: Sex) -> List<Beads> {
  copies = ranking(gene)
  if gene == :ears and sex == :buck { return copies.map(top => Beads { top, second: "y" }) }

  var all = List<Beads>()
  for rank, top in copies {
    for second in copies[rank..] { all.push(Beads { top, second }) }
  }

  all
}

pub fn animal(card: Card, gene: Gene) -> Animal {
  options = all_beads(gene, card.sex).filter(beads => match card.clues.at(gene) {
    :unseen => true
    :shows(top) => beads.top == top.name
    :both(top, second) => beads.top == top.name and beads.second == second.name
  })

  Animal { name: card.name, sex: card.sex, options }
}

pub fn pages(album: [Generation], gene: Gene) -> List<Page> {
  album.map(generation => {
    parents = Sex.all.map(sex => match generation.parents {
      some(met) => animal(if sex == :doe { met.mother } else { met.father }, gene)
      none => Animal { name: "Anyone", sex, options: all_beads(gene, sex) }
    })

    kits = generation.litter.map(card => animal(card, gene))
    Page { mother: parents[0], father: parents[1], kits, line: generation.line }
  })
}

pub fn Beads.has(self, bead: Str) -> Bool { @top == bead or @second == bead }

// A son's "y" can only be his father's, so his other ear has to be his mother's.
pub fn can_be_born(kit: Beads, mother: Beads, father: Beads) -> Bool {
  (mother.has(kit.top) and father.has(kit.second))
    or (mother.has(kit.second) and father.has(kit.top))
}

// Breeds forward from the oldest page, keeping every couple that could have had its litter.
pub fn is_explained(family: [Page]) -> Bool {
  var older = List<(Beads, Beads)>()
  for at, page in reverse family {
    born = page.parent(page.line).options.filter(heir => {
      at == family.size - 1 or older.any(((mother, father)) => can_be_born(heir, mother, father))
    })

    older.clear()
    for mother in page.mother.options {
      for father in page.father.options {
        has_litter =
          page.kits.all(kit => kit.options.any(beads => can_be_born(beads, mother, father)))
        if has_litter and born.has(if page.line == :doe { mother } else { father }) {
          older.push((mother, father))
        }
      }
    }
  }

  not older.is_empty()
}

// Tries a parent with each of its beads in turn, and keeps those that leave the family explained.
pub fn possible(family: [Page], at: Size, sex: Sex) -> List<Beads> {
  family[at].parent(sex).options.filter(beads => {
    var tried: List<Page> = copy family
    tried[at].parent(sex).options = [beads]
    is_explained(tried)
  })
}

// The sex of the heir in generation `at`, and of each older one up to the founders' own child.
pub fn descent_in(album: [Generation], at: Size) -> List<Sex> {
  album[at..album.size - 1].map(generation => generation.line)
}

// The beads that each possible pair of founders could hand down to an heir of this descent.
pub fn handed_down(descent: [Sex], gene: Gene) -> List<List<Beads>> {
  anyone = Sex.all.map(sex => Animal { name: "Anyone", sex, options: all_beads(gene, sex) })
  unmet = Page { mother: anyone[0], father: anyone[1], kits: [], line: :doe }
  anyone[0].options.flat_map(mother => anyone[1].options.map(father => {
    var founders = copy unmet
    (founders.mother.options, founders.father.options) = ([mother], [father])
    possible(descent.map(line => Page { ..unmet, line }) + [founders], 0, descent[0])
  }))
}

// Whether there are any founders who couldn't hand some beads down to an heir of this descent.
pub fn some_founders_object(descent: [Sex], gene: Gene) -> Bool {
  handed_down(descent, gene).any(beads => beads != all_beads(gene, descent[0]))
}

// Joins copies as in "ink, rust or honey".
pub fn either(copies: [Text]) -> Text {
  var text = ""
  for at, bead in copies {
    text.add(if at == 0 { "" } else if at == copies.size - 1 { " or " } else { ", " })
    text.add(bead)
  }

  text
}

// How an animal is described once both of its copies are known.
pub fn Beads.described(self) -> Text {
  if @second == @top { return "pure {@top}" }
  if @second == "y" { return "{@top}, his only copy" }
  "{@top}, hiding {@second}"
}
