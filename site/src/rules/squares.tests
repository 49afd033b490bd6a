import ./genes { Gene }
import ./model { either }
import ./samples { allele }
import ./words

// Every way that an animal's beads can be drawn: one on top, and any choice of those it can hide.
fn drawings(gene: Gene, sex: Sex) -> List<List<model.Beads>> {
  model.ranking(gene).flat_map(top => {
    var sets: List<List<model.Beads>> = [[]]
    for beads in model.all_beads(gene, sex).filter(beads => beads.top == top) {
      sets.append(sets.map(set => set + [beads]))
    }

    sets.filter(set => not set.is_empty())
  })
}

fn copies(options: [model.Beads]) -> Copies {
  Copies { stronger: allele(options[0].top), weaker: options.map(beads => allele(beads.second)) }
}

fn guide_order(gene: Gene) -> List<Text> {
  if gene == :fleece { ["curly", "wavy", "straight"] } else { model.ranking(gene) }
}

fn look_of(gene: Gene, hers: Str, his: Str) -> Text {
  if gene == :fleece and hers != his { return "wavy" }
  model.ranking(gene).first_where(bead => bead == hers or bead == his) else panic("no copy shows")
}

// Draws the square of each real couple that the beads allow, and pools each cell's looks.
fn modeled_cells(gene: Gene, does: [model.Beads], bucks: [model.Beads]) -> List<Text> {
  var seen = List.filled(4, List<Text>())
  for doe in does {
    for buck in bucks {
      for row, hers in [doe.top, doe.second] {
        for column, his in [buck.top, buck.second] {
          seen[2 * row + column].push(look_of(gene, hers, his))
        }
      }
    }
  }

  List.filled_by(4, at => {
    child = if gene != :ears { "" } else if at % 2 == 0 { " daughter" } else { " son" }
    either(guide_order(gene).filter(look => seen[at].has(look))) + child
  })
}

fn modeled_odds(gene: Gene, cells: [Text]) -> Text {
  if cells.any(said => said.contains(" or ")) { return "" }

  var shares = List<Text>()
  for child in ["", " daughter", " son"] {
    for look in guide_order(gene) {
      quarters = cells.count(said => said == look + child)
      if quarters > 0 { shares.push("{quarters} in 4 {look}{child}") }
    }
  }

  shares.join(", ")
}

test "every square that could be drawn has the model's looks and odds" {
  gene = each(Gene.all)
  for does in drawings(gene, :doe) {
    for bucks in drawings(gene, :buck) {
      cells = square(copies(does), copies(bucks))
      expected = modeled_cells(gene, does, bucks)
      expect cells.map(one => words.kits(one.looks, one.sex)) == expected
      expect words.odds(odds(cells)) == modeled_odds(gene, expected)
    }
  }
}
