.finale {
  position: sticky;
  top: 12px;
  display: grid;
  grid-template-columns: minmax(0, 1fr);
  gap: 10px;
  padding: 12px 20px 16px;
  border: 1px solid var(--edge);
  border-left: 14px solid #7b3b2c;
  border-radius: 6px 14px 14px 6px;
  background: #f1e3c2;
}

header, footer, .controls, .traits { display: flex; flex-wrap: wrap; align-items: center; gap: 6px }
header { justify-content: space-between }
h2 { margin: 0; font-size: 1.35rem; outline: none }
h3 { margin: 0 0 6px; font-size: 1.05rem }
p { margin: 0 }
button:not(.primary) { background: var(--card) }
.folio { margin-right: 6px; font-size: .85rem; color: var(--muted-foreground) }

.photograph { margin: 0; padding: 10px; background: white; box-shadow: 0 2px 8px #4a332840; rotate: -.6deg; animation: turn .8s ease-out }
.print { position: relative; aspect-ratio: 640 / 300; overflow: hidden }
.parents, .kits { position: absolute; inset-inline: 0; display: flex; justify-content: center }
.parents { top: 27%; left: 8%; gap: 1% }
.parents > :global(.creature) { width: 25% }
.kits { bottom: 1%; left: 16%; justify-content: space-around }
.kits > div { width: 23%; transform-origin: 50% 90%; animation: born .6s backwards cubic-bezier(.3, 1.6, .6, 1) }

figcaption { display: flex; align-items: end; padding-top: 6px; --bead: 17px }
.givers { display: grid; width: 16%; gap: 2px; font-size: .76rem; line-height: var(--bead); color: var(--muted-foreground); white-space: nowrap }
.gifts { display: grid; flex: 1; justify-items: center; gap: 2px }
.gifts b { font-family: var(--font-heading) }
.gifts span { display: flex; gap: 2px }

.caption { min-height: 2.7em; font: italic 1.08rem/1.35 var(--font-heading); text-align: center }

.paid, footer { padding-top: 10px; border-top: 1px solid #cdb586 }
.traits { --bead: 16px }
.traits [aria-pressed=true] { box-shadow: 0 0 0 2px var(--red) }
.trail { min-height: 2.7em; margin-top: 8px; font-size: .9rem; line-height: 1.35 }

.ribbons { display: flex; font-size: 1.7rem; color: #c2b08c }
.ribbons :global(svg) { width: 28px; height: 28px }
.won { color: #2c5fb0 }
.won :global(svg) { fill: #bcd3f5 }
.score { flex: 1; min-width: 10em; font-size: .9rem }

@keyframes turn { from { opacity: 0; transform: perspective(900px) rotateY(-24deg); transform-origin: 0 50% } }
@keyframes born { from { opacity: 0; transform: scale(.2) } }

@media (max-width: 520px) {
  .finale { padding: 10px; border-left-width: 8px }
  .photograph { padding: 6px }
  figcaption { --bead: 11px }
  .givers { gap: 1px; font-size: .56rem }
  .gifts { font-size: .8rem }
  .gifts span { gap: 0 }
}
