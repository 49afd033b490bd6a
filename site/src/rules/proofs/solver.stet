// The lemmas that show the solver's answers to be exact.
part of solver

// Whether a couple are the founders, or their heir could be born to a possible couple.
spec fn has_ancestors(couple: Couple, album: [Generation], gene: Gene, at: Int) -> Bool {
  at == album.size - 1
    or (0 <= at < album.size and any above: Couple {
      is_possible(above, album, gene, at + 1) and above.can_have(couple.parent(album[at].line))
    })
}

// A couple's descendants and their ancestors can be explained separately, and then joined.
proof fn possible_means_linked(couple: Couple, album: [Generation], gene: Gene, at: Size) {
  require at < album.size
  claim is_possible(couple, album, gene, at)
    == (can_stand(couple, album, gene, at) and has_ancestors(couple, album, gene, at))

  prove every strand: List<Couple> {
    if strand.size == album.size
        and explains_youngest(strand, album, gene)
        and strand[at] == couple {
      can_stand(couple, album, gene, at) and has_ancestors(couple, album, gene, at)
    }
  } by {
    none_is_missed(strand, album, gene, at)
  }

  if can_stand(couple, album, gene, at) {
    has_descendants(couple, album, gene, at)
    if at + 1 < album.size {
      prove every younger: List<Couple> {
        every older: List<Couple> {
          if younger.size == at + 1
              and explains_youngest(younger, album, gene)
              and younger[at] == couple
              and older.size == album.size
              and explains_youngest(older, album, gene)
              and older[at + 1].can_have(couple.parent(album[at].line)) {
            is_possible(couple, album, gene, at)
          }
        }
      } by {
        joined = younger + older[at + 1..]
        prove joined.size == album.size
          and explains_youngest(joined, album, gene)
          and joined[at] == couple
      }
    }
  }
}

// The climb keeps no couple that lacks an explanation of everyone below it.
proof fn has_descendants(couple: Couple, album: [Generation], gene: Gene, at: Size) {
  require can_stand(couple, album, gene, at)
  claim any strand: List<Couple> {
    strand.size == at + 1 and explains_youngest(strand, album, gene) and strand[at] == couple
  }

  if at == 0 {
    prove explains_youngest([couple], album, gene)
  } else {
    prove every below: Couple {
      if can_stand(below, album, gene, at - 1) {
        any strand: List<Couple> {
          strand.size == at and explains_youngest(strand, album, gene) and strand[at - 1] == below
        }
      }
    } by {
      has_descendants(below, album, gene, at - 1)
    }

    prove every strand: List<Couple> {
      if strand.size == at
          and explains_youngest(strand, album, gene)
          and couple.can_have(strand[at - 1].parent(album[at - 1].line)) {
        explains_youngest(strand + [couple], album, gene)
      }
    }
  }
}

// A gene can be explained just when the climb reaches the founders.
pub proof fn founders_decide(album: [Generation], gene: Gene) {
  require not album.is_empty()
  claim can_explain(album, gene)
    == any couple: Couple { can_stand(couple, album, gene, album.size - 1) }

  prove every strand: List<Couple> {
    if strand.size == album.size and explains_youngest(strand, album, gene) {
      can_stand(strand[album.size - 1], album, gene, album.size - 1)
    }
  } by {
    none_is_missed(strand, album, gene, album.size - 1)
  }

  prove every couple: Couple {
    if can_stand(couple, album, gene, album.size - 1) { can_explain(album, gene) }
  } by {
    has_descendants(couple, album, gene, album.size - 1)
  }
}

// An explanation of each gene by itself makes an explanation of them all.
pub proof fn genes_are_independent(album: [Generation]) {
  claim (any pedigree: Pedigree { explains(pedigree, album) })
    == every gene: Gene { can_explain(album, gene) }

  prove every spots: List<Couple>, horns: List<Couple>, fleece: List<Couple>, coat: List<Couple>, ears: List<Couple> {
    if spots.size == album.size
        and explains_youngest(spots, album, :spots)
        and horns.size == album.size
        and explains_youngest(horns, album, :horns)
        and fleece.size == album.size
        and explains_youngest(fleece, album, :fleece)
        and coat.size == album.size
        and explains_youngest(coat, album, :coat)
        and ears.size == album.size
        and explains_youngest(ears, album, :ears) {
      explains(PerGene { spots, horns, fleece, coat, ears }, album)
    }
  }
}
