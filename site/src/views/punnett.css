.opener { border: 1px solid var(--branch); background: var(--card) }

.squares { width: min(560px, 100vw - 16px); max-width: none; margin-top: max(8px, 50dvh - 280px) }
header { display: flex; align-items: center; justify-content: space-between; gap: 12px; margin-bottom: 6px }
h2, h3, p { margin: 0 }

.sheet { display: grid; grid-template-columns: minmax(0, 1fr) auto; align-items: start; gap: 8px 16px }

.square { width: 100%; margin: 0; table-layout: fixed; border-collapse: collapse }
.square :is(th, td) { padding: 6px 3px; border: 0; background: none; color: inherit; text-align: center; vertical-align: middle; white-space: normal }
.square tr > :first-child { width: 76px }
.square tbody td { height: 104px; border: 2px solid var(--branch); background: #fbf3de }

.heading { display: grid; justify-items: center; gap: 4px }
.slot { position: relative; padding: 4px; --bead: 32px }
.pair { display: flex; justify-content: center; gap: 6px; margin-bottom: 4px; --bead: 24px }
.looks { display: block; font-size: .88rem; line-height: 1.2 }
.summary { grid-column: 1 / -1; grid-row: 2; min-height: 2.6em; line-height: 1.3; text-align: center }

.kits { display: grid; justify-items: center; gap: 8px; padding: 8px 10px 10px; border: 1px solid #9bb877; border-radius: 12px; background: #f3f4dc }
.kits h3 { font-size: .82rem; font-style: italic; color: var(--muted-foreground) }
.kits > div { display: grid; justify-items: center; gap: 2px; --bead: 22px }
.kits :global(.gene) { grid-auto-flow: column; gap: 6px }

@media (max-width: 520px) {
  .squares { padding: 12px 8px }
  .squares :global([role=tab]) { padding-inline: 8px }
  .sheet { column-gap: 6px }
  .square tr > :first-child { width: 68px }
  .kits { padding-inline: 5px }
}
