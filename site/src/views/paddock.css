.paddock { overflow: hidden; border: 1px solid var(--edge); border-radius: 14px; background: var(--card) }

.scene { position: relative; display: flex; align-items: end; justify-content: center; gap: 2%; aspect-ratio: 640 / 300; padding-bottom: 2% }
.scene > :global(.creature) { position: relative; width: 33% }
.season { position: absolute; top: 10px; left: 12px; margin: 0; padding: 2px 12px; border-radius: 20px; background: #fffcf4d9; font: italic 600 .95rem/1.5 var(--font-heading) }
.season::first-letter { text-transform: uppercase }

.work { display: grid; gap: 10px; padding: 14px 18px 18px }
h2 { margin: 0; font-size: 1.35rem; outline: none }
.lead { min-height: 2.8em; margin: 0; line-height: 1.4 }

.chores { display: grid; grid-template-columns: 1fr 1fr; gap: 8px }
.chore { justify-content: start; gap: 12px; height: auto; padding: 8px 14px; border-color: var(--branch); background: #fbf3de; text-align: left; white-space: normal }
.chore small { display: block; font-weight: normal; color: var(--muted-foreground) }
.chore.done { border-color: #2f7a4d; background: #e3f2d2 }

.findings p { display: grid; grid-template-columns: 4em 1fr; margin: 0; padding: 6px 0; border-top: 1px solid var(--edge); font-size: .92rem }
.findings b { grid-row: span 2; font-family: var(--font-heading) }
.finding, .if-so { color: var(--muted-foreground) }
.finding.debt { color: #a52a20; font-weight: 600 }

.onward { justify-self: end; padding-block: 4px }

@media (max-width: 520px) {
  .work { padding: 12px }
  .chore { gap: 8px; padding: 8px }
}

/* The rest holds the paddock still. The top of paddock.stet says why, and lists every part of that. */

/* `arrive` scrolls this far past the chores, to leave room for what they will find. */
.work { scroll-margin-bottom: 11rem }

@media (max-width: 520px) {
  .work { scroll-margin-bottom: 18rem }
}

/* Otherwise the browser would hold the tree still as a finding appears above it, and so move the chores. */
:global(main):has(.paddock) { overflow-anchor: none }

/* The lead's longest wording lies unseen behind the one that shows. */
.lead { display: grid }
.lead::after { content: attr(data-longest); visibility: hidden }
.lead::after, .lead span { grid-area: 1 / 1 }

/* "Tuck them in" wraps, and doesn't widen a narrow paddock. */
.work { grid-template-columns: minmax(0, 1fr) }
.onward { white-space: normal }
