// Why a pair can't be the parents. The solver decides that, and this file finds the simplest
// reason.
import ./album { Descent, Generation, Parents, descent_of, explains_youngest, heir }
import ./cards { Card }
import ./debts { Copies }
import ./genes { Allele, Couple, Gene, Pair, Sex }
import ./lists { combine }
import ./solver { can_stand }

part true_reasons
part proofs/objections

// A kit that the pair couldn't have had. `hides` is the hidden debt at fault, if its look isn't.
pub data Kit { card: Card, hides: List<Allele> }

pub type Reason =
  | cannot_give(kit: Kit, parent: Card, needs: List<Allele>, gives: List<Allele>)
  | neither_has(kit: Kit, needs: List<Allele>)
  // They could have had each kit, but not these together. No fewer kits clash.
  | too_varied(kits: List<Kit>)
  // The founders couldn't hand these copies down to the heir, by way of this descent.
  | founders(heir: Card, needs: Copies, descent: Descent)

pub data Objection { gene: Gene, reason: Reason }

// Lists the genes that rule out the parents of generation `at`.
pub fn objections(album: [Generation], at: Size, genes: [Gene]) -> List<Objection> {
  require at < album.size
  claim every gene: Gene {
    result.any(objection => objection.gene == gene)
      == (genes.has(gene) and not solver.can_explain(album, gene))
  }

  claim every objection in result {
    if is_in_view(album, at, objection.gene) { objection.is_true_of(album, at) }
  }

  prove every gene: Gene {
    solver.can_explain(album, gene)
      == any couple: Couple { solver.can_stand(couple, album, gene, album.size - 1) }
  } by {
    solver.founders_decide(album, gene)
  }

  genes
    .filter(gene => solver.couples(album, gene, album.size - 1).is_empty())
    .map(gene => Objection { gene, reason: diagnose(album, at, gene) })
}

// Whether it takes more than comparing the pair with one kit's look to see this.
pub fn Reason.is_subtle(self) -> Bool {
  match self {
    :cannot_give(kit, _, _, _) | :neither_has(kit, _) => not kit.hides.is_empty()
    :too_varied(_) | :founders(_, _, _) => true
  }
}

fn diagnose(album: [Generation], at: Size, gene: Gene) -> Reason {
  proved require at < album.size and not solver.can_explain(album, gene)
  claim if is_in_view(album, at, gene) { Objection { gene, reason: result }.is_true_of(album, at) }

  generation = album[at]
  parents = generation.parents else panic("there is no pair to object to")

  kits = kits_to_explain(album, at, gene)
  for (kit, pairs) in kits {
    if mismatch(parents, kit, pairs, gene) is some(reason) { return reason }
  }

  if solver.couples(album, gene, at).is_empty() {
    waiting = kits.map(item => item.0)
    clashing = smallest_clash(parents, waiting, gene)
    proof if is_in_view(album, at, gene) {
      prove at == 0 or owes_it_all(waiting[waiting.size - 1], album, at, gene)
      no_fewer_clash(clashing, waiting, parents, album, at, gene)
    }

    return :too_varied(clashing)
  }

  needs = Copies.owed(album, gene, at, generation.line)
  proof if is_in_view(album, at, gene) { blame_the_founders(needs, album, gene, at) }
  :founders(parents.of(generation.line), needs, descent_of(album, at))
}

// Each kit with the pairs that it could have. The heir comes last, and again with its hidden debt.
fn kits_to_explain(album: [Generation], at: Size, gene: Gene) -> List<(Kit, List<Pair>)> {
  proved require at < album.size
  claim if is_in_view(album, at, gene) {
    every item in result {
      item.0.is_of(album, at, gene) and item.0.has_just(item.1, gene)
    }
  }

  claim every card in album[at].litter {
    any item in result { item.0 == Kit { card, hides: [] } }
  }

  claim if is_in_view(album, at, gene) and at > 0 {
    every pair in result[result.size - 1].1 {
      any below: Couple {
        can_stand(below, album, gene, at - 1) and below.parent(album[at - 1].line) == pair
      }
    }
  }

  var kits = album[at].litter.map(card => (Kit { card, hides: [] }, card.pairs(gene)))
  if heir(album, at - 1) is some(card) {
    owed = solver.pairs_of(card.sex, solver.couples(album, gene, at - 1))
    kits.push((Kit { card, hides: [] }, card.pairs(gene)))
    debtor = Kit { card, hides: Copies.of(owed).weaker }
    proof if is_in_view(album, at, gene) {
      prove are_owed(owed, album, gene, at - 1)
      hidden_copies_say_it_all(debtor, owed, album, gene, at - 1)
      prove debtor.is_of(album, at, gene)
    }

    kits.push((debtor, owed))
  }

  kits
}

// The fewest of these kits that the parents can't have together.
fn smallest_clash(parents: Parents, kits: [Kit], gene: Gene) -> List<Kit> {
  claim every kit in result { kits.has(kit) }
  claim not can_have_together(parents, result, gene)
  claim every fewer: List<Kit> {
    if fewer.size < result.size and every kit in fewer { kits.has(kit) } {
      can_have_together(parents, fewer, gene)
    }
  }

  couples = combine(
    parents.mother.pairs(gene),
    parents.father.pairs(gene),
    (mother, father) => Couple { mother, father },
  )

  prove every couple: Couple {
    couples.has(couple)
      == (parents.mother.allows(gene, couple.mother) and parents.father.allows(gene, couple.father))
  }

  for most in 0..=kits.size {
    invariant most == 0 or can_have_any(couples, kits, gene, most - 1)

    if clash(couples, kits, gene, most) is some(found) { return found }
  }

  panic("the pair can have every kit")
}

// At most this many of the kits, which none of the couples could have together. The last kit is
// left out if it can be, so an heir's hidden debt is only brought up when it's needed.
fn clash(couples: [Couple], kits: [Kit], gene: Gene, most: Size) -> List<Kit>? {
  claim if result is some(found) {
    found.size <= most
      and every kit in found { kits.has(kit) }
      and not can_have_all(couples, found, gene)
  } else {
    can_have_any(couples, kits, gene, most)
  }

  if couples.is_empty() { return [] }
  if most == 0 or kits.is_empty() { return none }

  (earlier, last) = (kits[..kits.size - 1], kits[kits.size - 1])
  if clash(couples, earlier, gene, most) is some(found) { return found }
  left = couples.filter(couple => last.could_be_born_to(gene, couple))
  others = clash(left, earlier, gene, most - 1) else {
    proof with_or_without_the_last(couples, left, kits, gene, most)
    return none
  }

  others + [last]
}

fn Kit.could_be_born_to(self, gene: Gene, couple: Couple) -> Bool {
  claim result == is_born_to(self, gene, couple)

  couple.square().any(pair => {
    @card.allows(gene, pair) and (@hides.is_empty() or @hides.has(pair.weaker()))
  })
}

// Why these parents couldn't have a kit with any of these pairs, if they couldn't.
fn mismatch(parents: Parents, kit: Kit, pairs: [Pair], gene: Gene) -> Reason? {
  spec is_fair =
    kit.has_just(pairs, gene) and parents.mother.sex == :doe and parents.father.sex == :buck
  claim if is_fair and result is some(reason) { reason.is_a_mismatch(parents, kit, gene) }
  claim if is_fair and result is none {
    any pair in pairs { can_bear(parents, gene, pair) }
  }

  if shortfall(parents.mother, kit, pairs, gene) is some(reason) { return reason }
  if shortfall(parents.father, kit, pairs, gene) is some(reason) { return reason }

  on_offer = could_give(parents.mother, gene) + could_give(parents.father, gene)
  copies = Copies.of(pairs)
  if not on_offer.has(copies.stronger) { return :neither_has(kit, [copies.stronger]) }
  if not copies.weaker.any(allele => on_offer.has(allele)) {
    return :neither_has(kit, copies.weaker)
  }

  proof if is_fair { the_offers_match_up(parents, kit, pairs, gene) }
  none
}

// Why this one parent has nothing to give a kit with any of these pairs, if it hasn't.
fn shortfall(parent: Card, kit: Kit, pairs: [Pair], gene: Gene) -> Reason? {
  claim (result is none) == any pair in pairs { can_give(parent, gene, pair.copy_from(parent.sex)) }
  claim if result is some(reason) {
    reason is :cannot_give(named, giver, needs, gives)
      and named == kit
      and giver == parent
      and every allele: Allele {
        needs.has(allele) == pairs.any(pair => pair.copy_from(parent.sex) == allele)
          and gives.has(allele) == (allele != :y and can_give(parent, gene, allele))
      }
  }

  needs = alleles_where(allele => pairs.any(pair => pair.copy_from(parent.sex) == allele))
  gives = could_give(parent, gene)
  if needs.any(allele => gives.has(allele)) { return none }
  :cannot_give(kit, parent, needs, gives.filter(allele => allele != :y))
}

fn could_give(parent: Card, gene: Gene) -> List<Allele> {
  claim every allele: Allele { result.has(allele) == can_give(parent, gene, allele) }

  pairs = parent.pairs(gene)
  alleles_where(allele => pairs.any(pair => pair.has(allele)))
}

fn alleles_where(is_wanted: fn(Allele) -> Bool) -> List<Allele> { Allele.all.filter(is_wanted) }
