// Draws genes as beads, with a column for each gene and the copy that shows on top.
import icons { Icon }
import math
import widgets/menus
import ../penciling
import ../rules/cards { Card }
import ../rules/genes { Allele }
import ../rules/pencil { Column }
import ../rules/readings { Subject }
import ../rules/squares { Side }
import ../rules/words

pub view Beads(subject: Subject) {
  <span class="beads">
    for reading in subject.readings {
      <GeneBeads card={subject.card} column={penciling.column(subject, reading.gene)}/>
    }
  </span>
}

pub view GeneBeads(card: Card, column: Column) {
  is_fixed = column.offer.is_empty()

  <span
    class="gene {column.reading.source.name}"
    class.marked={column.mark is not none}
    role={if is_fixed { "img" } else { "group" }}
    aria-label={describe(column)}
    data-tip={if is_fixed { describe(column) } else { none }}
  >
    <Bead allele={column.reading.copies.stronger}/>
    <span class="second"><SecondBead column={column}/></span>
    if not is_fixed { <Pencil card={card} column={column}/> }
  </span>
}

// One of a gene's two beads, standing alone as it does in a square.
pub view OneBead(column: Column, side: Side) {
  if side == :showing {
    allele = column.reading.copies.stronger
    <span role="img" aria-label={allele.name}><Bead allele={allele}/></span>
  } else {
    how = if column.mark is none { "" } else { "penciled " }
    <span
      class={column.reading.source.name}
      class.marked={column.mark is not none}
      role="img"
      aria-label="{how}{words.any_of(column.guessed().weaker)}"
    >
      <span class="second"><SecondBead column={column}/></span>
    </span>
  }
}

view SecondBead(column: Column) {
  if column.mark is some(allele) {
    <PenciledBead allele={allele}/>
  } else if column.reading.copies.is_open() {
    <UnknownBead/>
  } else {
    <BeadOf alleles={column.reading.copies.weaker}/>
  }
}

// A clear button that lies over a gene's beads, and opens a menu of the copies on offer.
pub view Pencil(card: Card, column: Column) {
  gene = column.reading.gene
  title = "Pencil {card.name}'s {gene.name}"

  // A press here mustn't reach the stall, which would choose the animal.
  <span class="pencil" role="presentation" on.click={event.stop_propagation()}>
    <menus.Menu class="plain" aria-label={title} data-tip={describe(column)} popup_label={title}>
      view label() {}
      <small class="title" aria-hidden="true">{title}</small>
      for allele in column.offer {
        <menus.RadioItem
          checked={column.mark == allele}
          on.click={penciling.pencil_in(card, gene, allele)}
        >
          <span class="choice"><Bead allele={allele}/>{allele.name}</span>
        </menus.RadioItem>
      }
      if column.mark is not none {
        <menus.MenuItem on.click={penciling.pencil_in(card, gene, none)}>
          <span class="choice"><Icon name={icons.eraser}/>"Rub out"</span>
        </menus.MenuItem>
      }
    </menus.Menu>
  </span>
}

// A guess is a small bead on a dashed slip of paper, with a pencil across its corner.
pub view PenciledBead(allele: Allele) {
  <svg class="bead penciled {allele.name}" viewBox="-10 -10 20 20" aria-hidden="true">
    <rect x="-9.4" y="-9.4" width="18.8" height="18.8" rx="2"/>
    <g transform="translate(-.8 -.8) scale(.72)"><circle r="9.3"/><path d={glyph(allele)}/></g>
    <polygon points="2.5,11 3.6,7 10,.6 12.9,3.5 6.5,9.9"/>
  </svg>
}

pub view Bead(allele: Allele) {
  <svg class="bead {allele.name}" viewBox="-10 -10 20 20" aria-hidden="true">
    <circle r="9.3"/>
    <path d={glyph(allele)}/>
  </svg>
}

// A copy that's known to be one of these.
pub view BeadOf(alleles: [Allele]) {
  if alleles is [only] { <Bead allele={only}/> } else { <SplitBead alleles={alleles}/> }
}

pub view UnknownBead() {
  <svg class="bead unknown" viewBox="-10 -10 20 20" aria-hidden="true">
    <circle r="9"/>
    <path d="M-2.6-2.4a2.7 2.7 0 1 1 4 2.4q-1.4 .8-1.4 2M0 4.8v.1"/>
  </svg>
}

// Only a coat can be narrowed to several alleles, so each gets a wedge of its color.
view SplitBead(alleles: [Allele]) {
  <svg class="bead" viewBox="-10 -10 20 20" aria-hidden="true">
    for at, allele in alleles key at {
      <path
        class="wedge {allele.name}"
        d="M0 0L{rim(at, alleles.size)}A9.3 9.3 0 0 1 {rim(at + 1, alleles.size)}z"
      />
    }
  </svg>
}

// The point that's `step` steps of `steps` round a bead's edge.
fn rim(step: Int, steps: Int) -> Text {
  angle = math.tau * F64(step) / F64(steps)
  "{(-9.3 * angle.sin()).to_fixed(2)} {(9.3 * angle.cos()).to_fixed(2)}"
}

table glyph(allele: Allele) -> Str {
  :spotted                         => "M-3.5-3h.1M3.8-1.5h.1M-.8 4h.1"
  :plain                           => ""
  :hornless                        => "M-5 3a5 5.5 0 0 1 10 0z"
  :horned                          => "M-5.5 4.5C-7-4 0-7.5 4.5-4C7-1.5 5 2.5 1.5 1.5C3.5-.5 2-2.5 0-1.5Q-2 0-1 4.5z"
  :curly                           => "M0 .5a1.5 1.5 0 1 1 2-1.2a3.4 3.4 0 1 1-6.6-1.4a5 5 0 0 1 8.6-2"
  :straight                        => "M-3.6-4v8M0-5v10M3.6-4v8"
  :ink or :rust or :honey or :snow => ""
  :perky                           => "M-1.5 5C-7 1-6-5-4.5-6C-1.5-4-.5 1-1.5 5zM1.5 5C7 1 6-5 4.5-6C1.5-4 .5 1 1.5 5z"
  :lop                             => "M-1-4.5C-6-5-7.5 3-5.5 5C-2.5 4-2.5-1-1-4.5zM1-4.5C6-5 7.5 3 5.5 5C2.5 4 2.5-1 1-4.5z"
  :y                               => "M-3-4l3 4l3-4M0 0v4.5"
}

fn describe(column: Column) -> Text {
  reading = column.reading
  how = match reading.source {
    :look => ""
    :papers => " (on papers)"
    :tending => " (a debt)"
  }

  mark = if column.mark is some(allele) { "; penciled {allele.name}" } else { "" }
  "{reading.gene.label}: {words.copies(reading.copies)}{how}{mark}"
}
