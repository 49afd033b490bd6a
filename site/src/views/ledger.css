.ledger {
  padding: 10px 14px 12px;
  border: 1px solid var(--edge);
  border-left: 5px solid var(--red);
  border-radius: 6px 12px 12px 6px;
  background: var(--card);
}

h2 { display: flex; flex-wrap: wrap; align-items: baseline; gap: 0 10px; margin: 0 0 6px; font-size: 1.1rem }
h3 { margin: 0 0 5px; padding-bottom: 3px; border-bottom: 1px solid var(--edge); font-size: .95rem; line-height: 1.25 }
small { display: block; font: .74rem/1.25 var(--font-sans); color: var(--muted-foreground) }
h2 small { font-size: .82rem }
h3 small { font-size: .7rem; letter-spacing: -.01em }

.accounts { display: grid; grid-template-columns: repeat(auto-fit, minmax(104px, 1fr)); gap: 10px 8px }
ul { display: grid; gap: 5px; margin: 0; padding: 0; list-style: none }
li { display: flex; align-items: start; gap: 6px; margin: 0; font-size: .8rem; line-height: 1.2 }
.coins { display: grid; gap: 1px; --bead: 15px }
.unchecked { margin: 5px 0 0; font-size: .74rem; font-style: italic; line-height: 1.2; color: var(--red) }

@media (max-width: 520px) {
  .accounts { grid-template-columns: 1fr 1fr }
}
