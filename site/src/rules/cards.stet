// What the player sees of an animal. A card leaves most hidden copies open, so that many sets of
// genes can fit it.
import ./genes { Allele, Couple, Gene, Pair, PerGene, Sex, per_gene }
import ./levels { Level }

// What is known of one gene. It's `unseen` if the puzzle doesn't use that gene.
pub type Clue = unseen | shows(Allele) | both(stronger: Allele, weaker: Allele)

pub data Card { name: Text, sex: Sex, clues: PerGene<Clue> }

// What anyone can tell by looking. Papers also give away the copy that's hidden.
pub fn Clue.of(gene: Gene, pair: Pair, has_papers: Bool) -> Clue {
  claim result.allows(pair)

  if has_papers or gene.blends() {
    :both(pair.stronger(), pair.weaker())
  } else {
    :shows(pair.stronger())
  }
}

pub fn Clue.allows(self, pair: Pair) -> Bool {
  match self {
    :unseen => true
    :shows(stronger) => pair.stronger() == stronger
    :both(stronger, weaker) => pair.stronger() == stronger and pair.weaker() == weaker
  }
}

// Whether this is the copy that shows.
pub spec fn Clue.puts_on_top(self, allele: Allele) -> Bool {
  match self {
    :unseen => false
    :shows(stronger) | :both(stronger, _) => stronger == allele
  }
}

// The card of an animal with these genes, whose papers cover the genes in `papers`.
pub fn Card.of(name: Str, sex: Sex, genome: PerGene<Pair>, level: Level, papers: [Gene]) -> Card {
  proved require every gene: Gene { genome.at(gene).suits(gene, sex) }
  claim result.sex == sex and result.is_dealt_for(level)
  claim every gene: Gene { result.clues.at(gene).allows(genome.at(gene)) }
  claim every gene in papers { not level.uses(gene) or result.clues.at(gene) is :both(_, _) }

  clues = per_gene(gene => {
    if level.uses(gene) { Clue.of(gene, genome.at(gene), papers.has(gene)) } else { Clue.unseen }
  })

  Card { name, sex, clues }
}

pub fn Card.allows(self, gene: Gene, pair: Pair) -> Bool {
  pair.suits(gene, @sex) and @clues.at(gene).allows(pair)
}

// Whether the card shows just the level's genes, and some animal could have it.
pub fn Card.is_dealt_for(self, level: Level) -> Bool {
  claim result == every gene: Gene {
    (@clues.at(gene) != :unseen) == level.uses(gene) and any pair: Pair { @allows(gene, pair) }
  }

  Gene.all.all(gene => {
    (@clues.at(gene) != :unseen) == level.uses(gene) and not @pairs(gene).is_empty()
  })
}

// Whether the card gives both copies of every gene that it shows.
pub spec fn Card.hides_nothing(self) -> Bool {
  every gene: Gene { @clues.at(gene) is not :shows(_) }
}

// Whether the card leaves this second copy open.
pub spec fn Card.could_have(self, gene: Gene, second: Allele) -> Bool {
  any pair: Pair { @allows(gene, pair) and pair.weaker() == second }
}

// Every pair that this animal might have, judging by its card alone.
pub fn Card.pairs(self, gene: Gene) -> List<Pair> {
  claim every pair: Pair { result.has(pair) == @allows(gene, pair) }

  gene.pairs(@sex).filter(pair => @clues.at(gene).allows(pair))
}

pub fn Card.could_be_born_to(self, gene: Gene, couple: Couple) -> Bool {
  claim result == any kit: Pair { couple.can_have(kit) and @allows(gene, kit) }

  couple.square().any(kit => @allows(gene, kit))
}
