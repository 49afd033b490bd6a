/* The beads shrink to fit a narrow card. */
.beads { display: flex; justify-content: center; gap: 3px; width: 100%; --bead: 100% }
.gene { position: relative; display: grid; align-content: start; flex: 0 1 21px; gap: 3px; min-width: 0 }
.second { display: block; border-radius: 50% }

/* A second bead that's known from papers has a gold ring, and a debt has a red one. */
.papers .second { box-shadow: 0 0 0 2px var(--gold) }
.tending .second { box-shadow: 0 0 0 2px var(--red); animation: found .7s ease-out }

/* A guess is never ringed, even where it's one of a finding's copies. */
.marked .second { box-shadow: none }

.pencil { display: contents }
.pencil > :global(button) { position: absolute; inset: -1px -1px -5px; width: auto; height: auto; min-height: 0; padding: 0; border-radius: 7px; cursor: pointer }
.pencil > :global(button:is(:hover, [aria-expanded=true])) { background: #3a2a201f }
.title { display: block; padding: 4px 8px; color: var(--muted-foreground); text-align: left }
.choice { display: flex; align-items: center; gap: 10px; min-height: 28px; --bead: 22px }

@keyframes found { from { transform: scale(2.2); opacity: 0 } }

.bead {
  display: block;
  flex: none;
  width: var(--bead, 19px);
  aspect-ratio: 1;
  stroke-linecap: round;
  stroke-linejoin: round;
}

.bead circle, .bead path.wedge { fill: var(--glass); stroke: #4a332880; stroke-width: 1 }
.bead path { fill: none; stroke: var(--glyph, white); stroke-width: 1.7 }

/* Within a gene, a dark bead hides a pale one. */
.spotted { --glass: #8a5a2b }
.plain { --glass: #f1dfc2 }
.hornless { --glass: #24756f }
.horned { --glass: #c5e6df; --glyph: #1d5f5a }
.curly, .straight { --glass: #8a68b8 }
.ink { --glass: #484863 }
.rust { --glass: #c8643a }
.honey { --glass: #f3c662 }
.snow { --glass: white }
.perky { --glass: #b23d68 }
.lop { --glass: #f8d3df; --glyph: #96305a }
.y { --glass: #e6e2da; --glyph: #6f675d }
.unknown { --glass: transparent; --glyph: #87765f }

.bead.spotted path { stroke-width: 4.2 }
.bead:is(.horned, .hornless, .perky, .lop) path { fill: var(--glyph, white); stroke-width: .8 }
.bead.unknown circle { stroke-dasharray: 2.5 2.6 }

.bead.penciled { overflow: visible }
.bead.penciled rect { fill: white; stroke: #4c515c; stroke-width: 1.2; stroke-dasharray: 2.6 2.1 }
.bead.penciled polygon { fill: #4c515c; stroke: white; stroke-width: .8 }

@media (max-width: 520px) {
  .beads { column-gap: 2px }
}
