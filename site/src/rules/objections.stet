// Why a pair can't be the parents. The solver decides that, and this file finds the simplest
// reason.
import ./album { Generation, Parents, heir }
import ./cards { Card }
import ./debts { Copies }
import ./genes { Allele, Couple, Gene, Pair }
import ./solver

// A kit that the pair couldn't have had. `hides` is the hidden debt at fault, if its look isn't.
pub data Kit { card: Card, hides: List<Allele> }

pub type Reason =
  | cannot_give(kit: Kit, parent: Card, needs: List<Allele>, gives: List<Allele>)
  | neither_has(kit: Kit, needs: List<Allele>)
  // They could have had each kit, but not all of them.
  | too_varied
  // The founders, this many generations up, couldn't have an heir with these copies.
  | founders(heir: Card, needs: Copies, distance: Int)

pub data Objection { gene: Gene, reason: Reason }

// Lists the genes that rule out the parents of generation `at`.
pub fn objections(album: [Generation], at: Size, genes: [Gene]) -> List<Objection> {
  require at < album.size
  claim every gene: Gene {
    result.any(objection => objection.gene == gene)
      == (genes.has(gene) and not solver.can_explain(album, gene))
  }

  prove every gene: Gene {
    solver.can_explain(album, gene)
      == any couple: Couple { solver.can_stand(couple, album, gene, album.size - 1) }
  } by {
    solver.founders_decide(album, gene)
  }

  genes
    .filter(gene => solver.couples(album, gene, album.size - 1).is_empty())
    .map(gene => Objection { gene, reason: diagnose(album, at, gene) })
}

// Whether it takes more than comparing the pair with one kit's look to see this.
pub fn Reason.is_subtle(self) -> Bool {
  match self {
    :cannot_give(kit, _, _, _) | :neither_has(kit, _) => not kit.hides.is_empty()
    :too_varied | :founders(_, _, _) => true
  }
}

fn diagnose(album: [Generation], at: Size, gene: Gene) -> Reason {
  generation = album[at]
  parents = generation.parents else panic("there is no pair to object to")

  for (kit, pairs) in kits_to_explain(album, at, gene) {
    if mismatch(parents, kit, pairs, gene) is some(reason) { return reason }
  }

  if solver.couples(album, gene, at).is_empty() { return :too_varied }
  needs = Copies.owed(album, gene, at, generation.line)
  :founders(parents.of(generation.line), needs, album.size - 1 - at)
}

// Each kit with the pairs that it could have. The heir comes last, and again with its hidden debt.
fn kits_to_explain(album: [Generation], at: Size, gene: Gene) -> List<(Kit, List<Pair>)> {
  var kits = album[at].litter.map(card => (Kit { card, hides: [] }, card.pairs(gene)))
  if heir(album, at - 1) is some(card) {
    owed = solver.pairs_of(card.sex, solver.couples(album, gene, at - 1))
    kits.push((Kit { card, hides: [] }, card.pairs(gene)))
    kits.push((Kit { card, hides: Copies.of(owed).weaker }, owed))
  }

  kits
}

// Why these parents couldn't have a kit with any of these pairs, if they couldn't.
fn mismatch(parents: Parents, kit: Kit, pairs: [Pair], gene: Gene) -> Reason? {
  for parent in [parents.mother, parents.father] {
    needs = alleles_where(allele => pairs.any(pair => pair.copy_from(parent.sex) == allele))
    gives = could_give(parent, gene)
    if not needs.any(allele => gives.has(allele)) {
      return :cannot_give(kit, parent, needs, gives.filter(allele => allele != :y))
    }
  }

  on_offer = could_give(parents.mother, gene) + could_give(parents.father, gene)
  copies = Copies.of(pairs)
  if not on_offer.has(copies.stronger) { return :neither_has(kit, [copies.stronger]) }
  if not copies.weaker.any(allele => on_offer.has(allele)) {
    return :neither_has(kit, copies.weaker)
  }

  none
}

fn could_give(parent: Card, gene: Gene) -> List<Allele> {
  pairs = parent.pairs(gene)
  alleles_where(allele => pairs.any(pair => pair.has(allele)))
}

fn alleles_where(is_wanted: fn(Allele) -> Bool) -> List<Allele> { Allele.all.filter(is_wanted) }
