// Draws genes as beads, with a column for each gene and the copy that shows on top.
import ../rules/genes { Allele }
import ../rules/readings { Reading }
import ../rules/words

pub view Beads(readings: [Reading]) {
  <span class="beads">
    for reading in readings {
      <span
        class="gene {reading.source.name}"
        role="img"
        aria-label={describe(reading)}
        data-tip={describe(reading)}
      >
        <Bead allele={reading.copies.stronger}/>
        <span class="second">
          if reading.copies.is_open() {
            <UnknownBead/>
          } else {
            <BeadOf alleles={reading.copies.weaker}/>
          }
        </span>
      </span>
    }
  </span>
}

pub view Bead(allele: Allele) {
  <svg class="bead {allele.name}" viewBox="-10 -10 20 20" aria-hidden="true">
    <circle r="9.3"/>
    <path d={glyph(allele)}/>
  </svg>
}

// A copy that's known to be one of these.
pub view BeadOf(alleles: [Allele]) {
  match alleles {
    [only] => <Bead allele={only}/>
    [first, .., last] => <SplitBead left={first} right={last}/>
    [] => {}
  }
}

pub view UnknownBead() {
  <svg class="bead unknown" viewBox="-10 -10 20 20" aria-hidden="true">
    <circle r="9"/>
    <path d="M-2.6-2.4a2.7 2.7 0 1 1 4 2.4q-1.4 .8-1.4 2M0 4.8v.1"/>
  </svg>
}

// A coat that's known to be somewhere between two colors.
pub view SplitBead(left: Allele, right: Allele) {
  <svg class="bead split" viewBox="-10 -10 20 20" aria-hidden="true">
    <path class="half {left.name}" d="M0-9.3a9.3 9.3 0 0 0 0 18.6z"/>
    <path class="half {right.name}" d="M0-9.3a9.3 9.3 0 0 1 0 18.6z"/>
  </svg>
}

table glyph(allele: Allele) -> Str {
  :spotted                         => "M-3.5-3h.1M3.8-1.5h.1M-.8 4h.1"
  :plain                           => ""
  :hornless                        => "M-5 3a5 5.5 0 0 1 10 0z"
  :horned                          => "M-5.5 4.5C-7-4 0-7.5 4.5-4C7-1.5 5 2.5 1.5 1.5C3.5-.5 2-2.5 0-1.5Q-2 0-1 4.5z"
  :curly                           => "M0 .5a1.5 1.5 0 1 1 2-1.2a3.4 3.4 0 1 1-6.6-1.4a5 5 0 0 1 8.6-2"
  :straight                        => "M-3.6-4v8M0-5v10M3.6-4v8"
  :ink or :rust or :honey or :snow => ""
  :perky                           => "M-5 4l1.5-9l2.5 9M5 4l-1.5-9l-2.5 9"
  :lop                             => "M-4.5 4.5v-5a4.5 4 0 0 1 9 0v5"
  :y                               => "M-3-4l3 4l3-4M0 0v4.5"
}

fn describe(reading: Reading) -> Text {
  how = match reading.source {
    :look => ""
    :papers => " (on papers)"
    :tending => " (a debt)"
  }

  "{reading.gene.label}: {words.copies(reading.copies)}{how}"
}
