// What it takes for the reason in an objection to be true. These are only for claims.
part of objections

// Whether what this objection tells the player about the parents of generation `at` is so.
pub spec fn Objection.is_true_of(self, album: [Generation], at: Size) -> Bool {
  opaque

  require at < album.size

  parents = album[at].parents else return false
  match @reason {
    :cannot_give(kit, _, _, _) | :neither_has(kit, _) => {
      kit.is_of(album, at, @gene) and @reason.is_a_mismatch(parents, kit, @gene)
    }
    :too_varied(kits) => {
      is_too_varied(parents, album, at, @gene)
        and are_fewest_to_clash(kits, parents, album, at, @gene)
    }
    :founders(card, needs, descent) => {
      card == parents.of(album[at].line)
        and descent.size == album.size - 1 - at
        and every step, sex in descent { sex == album[at + step].line }
        and is_beyond_the_founders(needs, album, at, @gene)
    }
  }
}

// Whether the kit could have this pair, going by what an objection says of it.
spec fn Kit.could_have(self, gene: Gene, pair: Pair) -> Bool {
  @card.allows(gene, pair) and (@hides.is_empty() or @hides.has(pair.weaker()))
}

// Whether it's a kit of generation `at`, and really owes its descendants what it's said to hide.
spec fn Kit.is_of(self, album: [Generation], at: Size, gene: Gene) -> Bool {
  require at < album.size

  if @hides.is_empty() {
    return album[at].litter.has(@card) or heir(album, at - 1) == @card
  }

  at > 0 and heir(album, at - 1) == @card and every below: Couple {
    if can_stand(below, album, gene, at - 1) { @could_have(gene, below.parent(album[at - 1].line)) }
  }
}

// Whether the kit needs one of the copies that are named, from parents who can't give any.
spec fn Reason.is_a_mismatch(self, parents: Parents, kit: Kit, gene: Gene) -> Bool {
  match self {
    :cannot_give(named, parent, needs, gives) => {
      named == kit
        and (parent == parents.mother or parent == parents.father)
        and every allele: Allele {
          is_needed = any pair: Pair {
            kit.could_have(gene, pair) and pair.copy_from(parent.sex) == allele
          }

          needs.has(allele) == is_needed
            and gives.has(allele) == (allele != :y and can_give(parent, gene, allele))
            and not (is_needed and can_give(parent, gene, allele))
        }
    }
    :neither_has(named, needs) => {
      named == kit
        and every pair: Pair {
          if kit.could_have(gene, pair) {
            needs.has(pair.from_mother) or needs.has(pair.from_father)
          }
        }
        and every allele in needs {
          not can_give(parents.mother, gene, allele) and not can_give(parents.father, gene, allele)
        }
    }
    else => false
  }
}

spec fn can_give(parent: Card, gene: Gene, allele: Allele) -> Bool {
  any pair: Pair { parent.allows(gene, pair) and pair.has(allele) }
}

// Whether the parents' cards would let them have a kit with this pair.
spec fn can_bear(parents: Parents, gene: Gene, pair: Pair) -> Bool {
  can_give(parents.mother, gene, pair.from_mother)
    and can_give(parents.father, gene, pair.from_father)
}

// Whether they could have any one kit, even the heir with all that it owes, but not all together.
spec fn is_too_varied(parents: Parents, album: [Generation], at: Size, gene: Gene) -> Bool {
  require at < album.size

  every kit in album[at].litter {
    any pair: Pair { kit.allows(gene, pair) and can_bear(parents, gene, pair) }
  }
    and (at == 0 or any below: Couple {
      can_stand(below, album, gene, at - 1)
        and can_bear(parents, gene, below.parent(album[at - 1].line))
    })
    and every couple: Couple { not can_stand(couple, album, gene, at) }
}

// Whether these are waiting kits that the pair can't have together, and any fewer they could.
spec fn are_fewest_to_clash(
  kits: [Kit],
  parents: Parents,
  album: [Generation],
  at: Size,
  gene: Gene,
) -> Bool {
  require at < album.size

  every kit in kits { kit.is_of(album, at, gene) }
    and not can_have_together(parents, kits, gene)
    and every fewer: List<Kit> {
      if fewer.size < kits.size and every kit in fewer { kit.is_of(album, at, gene) } {
        can_have_together(parents, fewer, gene)
      }
    }
}

spec fn can_have_together(parents: Parents, kits: [Kit], gene: Gene) -> Bool {
  any couple: Couple {
    parents.mother.allows(gene, couple.mother)
      and parents.father.allows(gene, couple.father)
      and every kit in kits { is_born_to(kit, gene, couple) }
  }
}

spec fn is_born_to(kit: Kit, gene: Gene, couple: Couple) -> Bool {
  any pair: Pair { couple.can_have(pair) and kit.could_have(gene, pair) }
}

// Whether the pair fit the kits, but only if the heir has these copies, which can't come down to
// it.
spec fn is_beyond_the_founders(needs: Copies, album: [Generation], at: Size, gene: Gene) -> Bool {
  require at < album.size

  line = album[at].line
  any couple: Couple { can_stand(couple, album, gene, at) }
    and every couple: Couple {
      if can_stand(couple, album, gene, at) { needs.allows(couple.parent(line)) }
    }
    and at + 1 < album.size
    and every older: List<Couple>, pair: Pair {
      if older.size == album.size - 1 - at
          and explains_youngest(older, album[at + 1..], gene)
          and pair.suits(gene, line)
          and needs.allows(pair) {
        not older[0].can_have(pair)
      }
    }
}

// Whether this gene can be seen on every card, and everyone below generation `at` has been met.
pub spec fn is_in_view(album: [Generation], at: Size, gene: Gene) -> Bool {
  at < album.size
    and every kit in album[at].litter { kit.clues.at(gene) != :unseen }
    and every page in 0..=at {
      album[page].parents is some(parents) and every sex: Sex {
        parents.of(sex).sex == sex and parents.of(sex).clues.at(gene) != :unseen
      }
    }
}
