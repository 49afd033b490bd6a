// Every trait that shows is a debt, which the parents have to pay with a copy of the gene.
import ./album { Generation, Pedigree, could_have, explains, explains_youngest }
import ./cards { Card }
import ./genes { Allele, Couple, Gene, Pair, Sex, per_gene }
import ./solver { can_stand }

// What's known of an animal's two copies: the one that shows, and what the other could be.
pub data Copies { stronger: Allele, weaker: List<Allele> }

pub type Debt =
  | from_both(Allele)
  | from_either(Allele)
  | from_mother(Allele)
  | one_from_each(Allele, others: List<Allele>)

// One line of the ledger: a debt, and the kits that it's owed to.
pub data Entry { debt: Debt, kits: List<Text> }

// Whether these are the two beads of this pair, with nothing left open.
pub spec fn Copies.are_just(self, pair: Pair) -> Bool {
  @stronger == pair.stronger() and @weaker == [pair.weaker()]
}

pub spec fn Copies.allows(self, pair: Pair) -> Bool {
  @stronger == pair.stronger() and @weaker.has(pair.weaker())
}

// Sums up some pairs that look alike.
pub fn Copies.of(pairs: [Pair]) -> Copies {
  require not pairs.is_empty()
  claim result.stronger == pairs[0].stronger()
  claim if pairs is [only] { result.are_just(only) }
  claim every second: Allele {
    result.weaker.has(second) == pairs.any(pair => pair.weaker() == second)
  }

  // No copy is listed twice, which would make a settled bead look open.
  claim every later in 0..result.weaker.size {
    every earlier in 0..later { Int(result.weaker[earlier]) < Int(result.weaker[later]) }
  }

  Copies {
    stronger: pairs[0].stronger(),
    weaker: Allele.all.filter(allele => pairs.any(pair => pair.weaker() == allele)),
  }
}

pub fn Copies.on(card: Card, gene: Gene) -> Copies {
  claim every second: Allele { result.weaker.has(second) == card.could_have(gene, second) }
  claim card.clues.at(gene) == :unseen or card.clues.at(gene).puts_on_top(result.stronger)

  Copies.of(card.pairs(gene))
}

// Whether these are just the copies that the parent can have, going by its descendants.
pub spec fn Copies.sums_up_standing(
  self,
  album: [Generation],
  gene: Gene,
  at: Size,
  sex: Sex,
) -> Bool {
  every couple: Couple {
    if can_stand(couple, album, gene, at) { @allows(couple.parent(sex)) }
  }
    and every second in @weaker {
      any couple: Couple {
        can_stand(couple, album, gene, at) and couple.parent(sex).weaker() == second
      }
    }
}

// What a parent's copies have to be, given all of their descendants.
pub fn Copies.owed(album: [Generation], gene: Gene, at: Size, sex: Sex) -> Copies {
  // No explanation of the album ever goes against what this has told the player.
  claim every strand: List<Couple> {
    if at < strand.size and explains_youngest(strand, album, gene) {
      result.weaker.has(strand[at].parent(sex).weaker())
    }
  }

  claim if album[at].parents is some(parents) and parents.of(sex).clues.at(gene) != :unseen {
    result.sums_up_standing(album, gene, at, sex)
  }

  couples = solver.couples(album, gene, at)
  prove every couple in couples { album[at].fits(gene, couple) }
  prove every strand: List<Couple> {
    if at < strand.size and explains_youngest(strand, album, gene) { couples.has(strand[at]) }
  } by {
    solver.none_is_missed(strand, album, gene, at)
  }

  copies = Copies.of(solver.pairs_of(sex, couples))
  prove every second in copies.weaker {
    any couple in couples { couple.parent(sex).weaker() == second }
  }

  prove every couple in couples { can_stand(couple, album, gene, at) }
  copies
}

// What a parent's copies can be, given everyone in the album, up to the founders.
pub fn Copies.possible(album: [Generation], gene: Gene, at: Size, sex: Sex) -> Copies {
  proved require at < album.size and any pedigree: Pedigree { explains(pedigree, album) }
  claim every second: Allele {
    result.weaker.has(second) == could_have(album, gene, at, sex, second)
  }

  claim if album[at].parents is some(parents) and parents.of(sex).clues.at(gene) != :unseen {
    parents.of(sex).clues.at(gene).puts_on_top(result.stronger)
  }

  couples = solver.possible_couples(album, gene, at)

  // Genes are inherited independently, so one gene's strand can be swapped into any pedigree.
  prove every pedigree: Pedigree, strand: List<Couple> {
    if explains(pedigree, album)
        and strand.size == album.size
        and explains_youngest(strand, album, gene) {
      could_have(album, gene, at, sex, strand[at].parent(sex).weaker())
    }
  } by {
    swapped: Pedigree =
      per_gene(other => if other == gene { copy strand } else { copy pedigree.at(other) })
    prove explains(swapped, album) and swapped.at(gene) == strand
  }

  prove every couple in couples { album[at].fits(gene, couple) }
  Copies.of(solver.pairs_of(sex, couples))
}

// Whether the animal may be pure, and may be hiding something.
pub fn Copies.is_open(self) -> Bool { @weaker.size > 1 and @weaker.has(@stronger) }

// The debt that a kit with these copies leaves to its parents.
pub fn Copies.debt(self) -> Debt {
  claim every couple: Couple {
    every kit: Pair {
      is_such_a_kit =
        kit.from_mother != :y and kit.stronger() == @stronger and @weaker.has(kit.weaker())
      if is_such_a_kit and couple.can_have(kit) { result.is_paid_by(couple) }
    }
  }

  // It asks for no less than it could, except that a "?" only asks for the copy that shows.
  claim if @weaker.has(@stronger) and @weaker.size > 1 {
    result == :from_either(@stronger)
  } else if @weaker == [:y] and @stronger != :y {
    result == :from_mother(@stronger)
  } else {
    every couple: Couple {
      if result.is_paid_by(couple) {
        any second in @weaker {
          couple.can_have(Pair { from_mother: @stronger, from_father: second })
            or couple.can_have(Pair { from_mother: second, from_father: @stronger })
        }
      }
    }
  }

  if @weaker == [@stronger] { return :from_both(@stronger) }
  if @weaker == [:y] { return :from_mother(@stronger) }
  if @is_open() { return :from_either(@stronger) }
  :one_from_each(@stronger, @weaker)
}

pub spec fn Debt.is_paid_by(self, couple: Couple) -> Bool {
  (mother, father) = (couple.mother, couple.father)
  match self {
    :from_both(allele) => mother.has(allele) and father.has(allele)
    :from_either(allele) => mother.has(allele) or father.has(allele)
    :from_mother(allele) => mother.has(allele)
    :one_from_each(allele, others) => any other in others {
      (mother.has(allele) and father.has(other)) or (mother.has(other) and father.has(allele))
    }
  }
}

// Whether the ledger has a line for this debt, with this kit's name on it.
pub spec fn lists(entries: [Entry], name: Str, debt: Debt) -> Bool {
  any entry in entries { entry.debt == debt and entry.kits.has(name) }
}

// Lists what some named kits are owed for one gene, with each debt once.
pub fn ledger(kits: [(Text, Copies)]) -> List<Entry> {
  claim every kit in kits { lists(result, kit.0, kit.1.debt()) }
  claim every entry in result {
    not entry.kits.is_empty() and every name in entry.kits {
      any kit in kits { kit.0 == name and kit.1.debt() == entry.debt }
    }
  }

  claim result.sum(entry => entry.kits.size) == kits.size
  claim every later in 0..result.size {
    every earlier in 0..later { result[earlier].debt != result[later].debt }
  }

  var entries = List<Entry>()
  for (name, copies) in kits {
    debt = copies.debt()
    if entries.find_where(entry => entry.debt == debt) is some(at) {
      entries[at].kits.push(name)
    } else {
      entries.push(Entry { debt, kits: [name] })
    }
  }

  entries
}
