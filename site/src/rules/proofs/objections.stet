// The lemmas that show each reason to be true.
part of objections

// Whether the kit's look is known, and these are all the pairs that it could have.
spec fn Kit.has_just(self, pairs: [Pair], gene: Gene) -> Bool {
  @card.clues.at(gene) != :unseen
    and every pair: Pair { pairs.has(pair) == @could_have(gene, pair) }
}

// Its descendants can't tell which of its own parents gave an animal which copy.
proof fn either_way_round(
  couple: Couple,
  album: [Generation],
  gene: Gene,
  at: Size,
  sex: Sex,
  pair: Pair,
) {
  require can_stand(couple, album, gene, at) and pair.suits(gene, sex)
  require pair.stronger() == couple.parent(sex).stronger()
    and pair.weaker() == couple.parent(sex).weaker()
  claim any other: Couple {
    can_stand(other, album, gene, at) and other.parent(sex) == pair
  }

  other = if sex == :doe {
    Couple { ..couple, mother: pair }
  } else {
    Couple { ..couple, father: pair }
  }

  prove every allele: Allele { pair.has(allele) == couple.parent(sex).has(allele) }
  prove every kit: Pair { other.can_have(kit) == couple.can_have(kit) }
  prove album[at].fits(gene, other)
  prove can_stand(other, album, gene, at)
}

// Whether these are the pairs that the heir of generation `at` can have, going by its descendants.
spec fn are_owed(pairs: [Pair], album: [Generation], gene: Gene, at: Size) -> Bool {
  at < album.size and every pair: Pair {
    pairs.has(pair) == any couple: Couple {
      can_stand(couple, album, gene, at) and couple.parent(album[at].line) == pair
    }
  }
}

// So the second copies that an heir owes say just which pairs it could have.
proof fn hidden_copies_say_it_all(
  kit: Kit,
  owed: [Pair],
  album: [Generation],
  gene: Gene,
  at: Size,
) {
  require are_owed(owed, album, gene, at) and not owed.is_empty()
  require album[at].parents is some(parents) and parents.of(album[at].line) == kit.card
  require kit.card.sex == album[at].line and kit.card.clues.at(gene) != :unseen
  require every second: Allele {
    kit.hides.has(second) == owed.any(pair => pair.weaker() == second)
  }

  claim kit.has_just(owed, gene) and not kit.hides.is_empty()

  prove kit.hides.has(owed[0].weaker())
  prove every pair in owed { kit.card.allows(gene, pair) }
  prove every pair: Pair, couple: Couple {
    if kit.card.allows(gene, pair)
        and can_stand(couple, album, gene, at)
        and couple.parent(album[at].line).weaker() == pair.weaker() {
      owed.has(pair)
    }
  } by {
    prove kit.card.allows(gene, couple.parent(album[at].line))
    either_way_round(couple, album, gene, at, album[at].line, pair)
  }
}

// If the founders could hand down a pair that the descendants allow, the gene would be explained.
proof fn the_founders_fall_short(
  couple: Couple,
  older: [Couple],
  album: [Generation],
  gene: Gene,
  at: Size,
) {
  require can_stand(couple, album, gene, at) and not solver.can_explain(album, gene)
  require at + 1 < album.size and older.size == album.size - 1 - at
  require explains_youngest(older, album[at + 1..], gene)
  claim not older[0].can_have(couple.parent(album[at].line))

  if older[0].can_have(couple.parent(album[at].line)) {
    prove every step in 0..older.size { can_stand(older[step], album, gene, at + 1 + step) }

    solver.founders_decide(album, gene)
  }
}

proof fn blame_the_founders(needs: Copies, album: [Generation], gene: Gene, at: Size) {
  require at < album.size and not solver.can_explain(album, gene)
  require any couple: Couple { can_stand(couple, album, gene, at) }
  require needs.sums_up_standing(album, gene, at, album[at].line)
  claim is_beyond_the_founders(needs, album, at, gene)

  line = album[at].line
  solver.founders_decide(album, gene)
  prove every older: List<Couple>, pair: Pair, couple: Couple {
    if older.size == album.size - 1 - at
        and explains_youngest(older, album[at + 1..], gene)
        and pair.suits(gene, line)
        and can_stand(couple, album, gene, at)
        and pair.stronger() == couple.parent(line).stronger()
        and pair.weaker() == couple.parent(line).weaker() {
      not older[0].can_have(pair)
    }
  } by {
    either_way_round(couple, album, gene, at, line, pair)
    prove every other: Couple {
      if can_stand(other, album, gene, at) { not older[0].can_have(other.parent(line)) }
    } by {
      the_founders_fall_short(other, older, album, gene, at)
    }
  }
}

// If each parent has something for the kit, and both of its copies are on offer, they can have it.
proof fn the_offers_match_up(parents: Parents, kit: Kit, pairs: [Pair], gene: Gene) {
  require parents.mother.sex == :doe and parents.father.sex == :buck and kit.has_just(pairs, gene)
  require any pair in pairs { can_give(parents.mother, gene, pair.from_mother) }
  require any pair in pairs { can_give(parents.father, gene, pair.from_father) }
  require is_on_offer(parents, gene, pairs[0].stronger())
  require any pair in pairs { is_on_offer(parents, gene, pair.weaker()) }
  claim any pair in pairs { can_bear(parents, gene, pair) }

  if pairs.first_where(pair => can_give(parents.mother, gene, pair.from_mother)) is some(first)
      and pairs.first_where(pair => can_give(parents.father, gene, pair.from_father))
        is some(second)
      and pairs.first_where(pair => is_on_offer(parents, gene, pair.weaker())) is some(third) {
    top = pairs[0].stronger()
    prove kit.could_have(gene, pairs[0])
      and kit.could_have(gene, first)
      and kit.could_have(gene, second)
      and kit.could_have(gene, third)
    prove first.stronger() == top and second.stronger() == top and third.stronger() == top
    if not can_bear(parents, gene, first) and not can_bear(parents, gene, second) {
      // Then both can give the copy that shows, so either may give the other one.
      prove can_give(parents.mother, gene, top) and can_give(parents.father, gene, top)
      swapped = Pair { from_mother: third.from_father, from_father: third.from_mother }
      prove kit.could_have(gene, swapped)
      prove can_bear(parents, gene, third) or can_bear(parents, gene, swapped)
    }
  }
}

spec fn is_on_offer(parents: Parents, gene: Gene, allele: Allele) -> Bool {
  can_give(parents.mother, gene, allele) or can_give(parents.father, gene, allele)
}

spec fn can_have_all(couples: [Couple], kits: [Kit], gene: Gene) -> Bool {
  any couple in couples {
    every kit in kits { is_born_to(kit, gene, couple) }
  }
}

// Whether, for any `most` of the kits, one of the couples could have them all.
spec fn can_have_any(couples: [Couple], kits: [Kit], gene: Gene, most: Int) -> Bool {
  every few: List<Kit> {
    if few.size <= most and every kit in few { kits.has(kit) } { can_have_all(couples, few, gene) }
  }
}

// Any few kits either leave out the last one, or are that one and fewer of the rest.
proof fn with_or_without_the_last(
  couples: [Couple],
  left: [Couple],
  kits: [Kit],
  gene: Gene,
  most: Size,
) {
  require not kits.is_empty()
  require every couple in left {
    couples.has(couple) and is_born_to(kits[kits.size - 1], gene, couple)
  }

  require can_have_any(couples, kits[..kits.size - 1], gene, most)
  require can_have_any(left, kits[..kits.size - 1], gene, most - 1)
  claim can_have_any(couples, kits, gene, most)

  (earlier, last) = (kits[..kits.size - 1], kits[kits.size - 1])
  prove every few: List<Kit> {
    if few.size <= most and every kit in few { kits.has(kit) } { can_have_all(couples, few, gene) }
  } by {
    if few.has(last) {
      rest = few.filter(kit => kit != last)
      prove rest.size < few.size
      prove every kit in rest { earlier.has(kit) }
      prove can_have_all(left, rest, gene)
      prove every kit in few { kit == last or rest.has(kit) }
    } else {
      prove every kit in few { earlier.has(kit) }
    }
  }
}

// Whether each pair that this kit could have would suit the descendants of generation `at`'s heir.
spec fn owes_it_all(kit: Kit, album: [Generation], at: Size, gene: Gene) -> Bool {
  0 < at < album.size and every pair: Pair {
    if kit.could_have(gene, pair) {
      any below: Couple {
        can_stand(below, album, gene, at - 1) and below.parent(album[at - 1].line) == pair
      }
    }
  }
}

// Nothing true that could be said of the heir asks more of its parents than its whole debt does. So
// a clash that's the smallest among the listed kits is the smallest of all.
proof fn no_fewer_clash(
  clashing: [Kit],
  listed: [Kit],
  parents: Parents,
  album: [Generation],
  at: Size,
  gene: Gene,
) {
  require at < album.size and every kit in listed { kit.is_of(album, at, gene) }
  require every card in album[at].litter { listed.has(Kit { card, hides: [] }) }
  require at == 0
    or (not listed.is_empty() and owes_it_all(listed[listed.size - 1], album, at, gene))
  require every kit in clashing { listed.has(kit) }
    and not can_have_together(parents, clashing, gene)
  require every fewer: List<Kit> {
    if fewer.size < clashing.size and every kit in fewer { listed.has(kit) } {
      can_have_together(parents, fewer, gene)
    }
  }

  claim are_fewest_to_clash(clashing, parents, album, at, gene)

  prove every fewer: List<Kit> {
    if fewer.size < clashing.size and every kit in fewer { kit.is_of(album, at, gene) } {
      can_have_together(parents, fewer, gene)
    }
  } by {
    if at > 0 {
      debtor = listed[listed.size - 1]
      stricter = fewer.map(kit => if listed.has(kit) { kit } else { debtor })
      prove can_have_together(parents, stricter, gene)
      prove every kit in fewer {
        listed.has(kit) or every pair: Pair {
          if debtor.could_have(gene, pair) { kit.could_have(gene, pair) }
        }
      }
    }
  }
}
