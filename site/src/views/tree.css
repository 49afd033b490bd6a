.tree { display: grid; align-content: start }

.rank { display: grid; grid-template-columns: repeat(4, minmax(0, 1fr)); align-items: center }
.couple { position: relative; display: grid; grid-template-columns: subgrid; grid-column: span 2; grid-row: 1; align-self: stretch }
.line-doe .couple { grid-column: 3 / 5 }
.line-buck .couple { grid-column: 1 / 3 }
.line-founders .couple { grid-column: 2 / 4 }

/* The line that joins a couple, and goes down toward their kits. */
.couple::before, .couple::after { content: ""; position: absolute; top: 50%; border: 1px solid var(--branch) }
.couple::before { left: 25%; right: 25% }
.couple::after { left: calc(50% - 1px); bottom: 0 }

.branches { width: 100%; height: 22px; overflow: visible }
.branches path { fill: none; stroke: var(--branch); stroke-width: 2; stroke-linecap: round; vector-effect: non-scaling-stroke }
.branches.dotted path { stroke-dasharray: 1 6 }

.place {
  position: relative;
  z-index: 1;
  align-self: stretch;
  margin-inline: 5px;
  padding: 8px 7px;
  border: 1px solid var(--edge);
  border-radius: 14px;
  background: var(--card);
}

.kit { animation: arrive .8s ease-out }
.waiting { background: linear-gradient(#dcedf2, #f3f4dc 44%, #cfe3a8 44.5%, var(--card) 62%); border-color: #9bb877 }
.framed { border-radius: 60px 60px 8px 8px; border: 3px double #b78b35; background: #fbf0d2; padding: 12px 6px 7px }

.unmet {
  z-index: 1;
  display: grid;
  place-items: center;
  place-self: center;
  width: 34px;
  height: 34px;
  border: 2px dotted var(--branch);
  border-radius: 50%;
  background: var(--background);
  color: var(--muted-foreground);
}

.caption { grid-row: 1; grid-column: span 2; margin: 0; padding: 0 12px; font-size: .85rem; line-height: 1.3; color: var(--muted-foreground) }
.caption b { display: block; font: italic 600 1.05rem/1.3 var(--font-heading); color: var(--foreground) }
.line-doe .caption { grid-column: 1 / 3; text-align: right }
.line-founders .caption { grid-column: 1; padding-left: 0; text-align: right }

@keyframes arrive { from { opacity: 0; transform: translateY(-12px) } }

.vacancy { display: grid; place-items: center; min-height: 170px; border: 2px dashed var(--branch); padding: 7px 6px; background: #fbf6e9 }
.vacancy.refused { border-color: var(--red) }
.vacancy p { margin: 0; padding: 0 6px; text-align: center; font-size: .8rem; line-height: 1.3; color: var(--muted-foreground) }
.vacancy p b { display: block; font: 2.6rem/1.2 var(--font-heading); color: var(--branch) }

/* These two are for the album, as it plays forward. */
.unborn > :global(*) { opacity: .12; filter: grayscale(1) }
.place > :global(*) { transition: opacity .9s, filter .9s }
.traced { border-color: var(--red); box-shadow: 0 0 0 3px var(--red); background: #fff1e4 }

@media (max-width: 520px) {
  .place { margin-inline: 1px; padding: 6px 5px 7px }
  .vacancy { min-height: 124px }
  .vacancy p { padding: 0; font-size: .72rem }
  .vacancy p b { font-size: 1.8rem }
  .caption { padding: 0 6px; font-size: .76rem }
  .caption b { font-size: .9rem }
  .branches { height: 16px }
}
