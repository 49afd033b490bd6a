/* The beads shrink to fit a narrow card. */
.beads { display: flex; justify-content: center; gap: 3px; width: 100%; --bead: 100% }
.gene { display: grid; flex: 0 1 21px; gap: 3px; min-width: 0 }
.second { display: block; border-radius: 50% }

/* A second bead that's known from papers has a gold ring, and a debt has a red one. */
.papers .second { box-shadow: 0 0 0 2px var(--gold) }
.tending .second { box-shadow: 0 0 0 2px var(--red); animation: found .7s ease-out }

@keyframes found { from { transform: scale(2.2); opacity: 0 } }

.bead {
  display: block;
  flex: none;
  width: var(--bead, 19px);
  aspect-ratio: 1;
  stroke-linecap: round;
  stroke-linejoin: round;
}

.bead circle, .bead path.wedge { fill: var(--glass); stroke: #4a332880; stroke-width: 1 }
.bead path { fill: none; stroke: var(--glyph, white); stroke-width: 1.7 }

/* Within a gene, a dark bead hides a pale one. */
.spotted { --glass: #8a5a2b }
.plain { --glass: #f1dfc2 }
.hornless { --glass: #24756f }
.horned { --glass: #c5e6df; --glyph: #1d5f5a }
.curly, .straight { --glass: #8a68b8 }
.ink { --glass: #484863 }
.rust { --glass: #c8643a }
.honey { --glass: #f3c662 }
.snow { --glass: white }
.perky { --glass: #b23d68 }
.lop { --glass: #f8d3df; --glyph: #96305a }
.y { --glass: #e6e2da; --glyph: #6f675d }
.unknown { --glass: transparent; --glyph: #87765f }

.bead.spotted path { stroke-width: 4.2 }
.bead:is(.horned, .hornless, .perky, .lop) path { fill: var(--glyph, white); stroke-width: .8 }
.bead.unknown circle { stroke-dasharray: 2.5 2.6 }

@media (max-width: 520px) {
  .beads { column-gap: 2px }
}
