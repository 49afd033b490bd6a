.fair { border-radius: 14px; background: linear-gradient(#f3dfb4, #edd5a0); box-shadow: 0 1px 0 1px var(--edge) }

/* Each stripe of the awning ends in a half circle. */
.awning {
  position: relative;
  display: grid;
  justify-content: center;
  margin-bottom: 20px;
  padding: 7px 0 3px;
  border-radius: 14px 14px 0 0;
  background: linear-gradient(90deg, var(--red) 50%, #fff8e8 50%) 0 0 / 56px 100% round;
}

.awning::after {
  content: "";
  position: absolute;
  inset: 100% 0 auto;
  height: 14px;
  background:
    radial-gradient(25% 100% at 25% 0, var(--red) 97%, transparent) 0 0 / 56px 100% round,
    radial-gradient(25% 100% at 75% 0, #fff8e8 97%, transparent) 0 0 / 56px 100% round;
  filter: drop-shadow(0 2px 1px #5b3b1840);
}

h2 { margin: 0; padding: 2px 18px; border: 2px solid #5a3d28; border-radius: 8px; background: var(--card); font-size: 1.1rem; outline: none }
h2 small { margin-left: 10px; font: .82rem var(--font-sans); color: var(--muted-foreground) }

.pen { display: grid; grid-auto-flow: column; grid-auto-columns: minmax(0, 1fr); gap: 10px; padding: 0 12px 10px }
.stall { position: relative }

.animal {
  position: relative;
  padding: 6px 2px 8px;
  border: 2px solid transparent;
  border-radius: 12px;
  background: var(--card);
  cursor: pointer;
  transition: translate .15s, box-shadow .15s, opacity .2s;
}

/* The stall stays put, so the card doesn't jitter under a pointer that rests on its edge. */
.stall:hover .animal { translate: 0 -2px; box-shadow: 0 4px 8px #5b3b1833 }
.stall .animal.chosen { border-color: #2f7a4d; background: #eff8e2; box-shadow: 0 0 0 2px #2f7a4d }
.refused .animal.chosen { border-color: var(--red); border-style: dashed; background: #fdeae3; box-shadow: none }
.crossed-out .animal { opacity: .42; filter: grayscale(.8) }

.choose { position: absolute; inset: 0; width: 100%; height: 100%; border-radius: 10px }
.animal > :global(.portrait) { position: relative }

.refusal { position: absolute; z-index: 1; top: -9px; left: 2px; padding: 1px 5px; border-radius: 7px; background: #a52a20; color: white; font-size: .7rem; font-weight: 600; line-height: 1.2; text-align: left; white-space: nowrap; pointer-events: none }

.cross { position: absolute; top: 2px; right: 2px; display: grid; place-items: center; width: 26px; height: 26px; padding: 0; border-radius: 50%; color: #94805f; cursor: pointer }
.cross:hover, .cross[aria-pressed=true] { background: #5a3d28; color: white }

.gate {
  position: sticky;
  bottom: 0;
  z-index: 2;
  display: flex;
  align-items: center;
  gap: 8px 16px;
  min-height: 58px;
  padding: 8px 14px;
  border-top: 1px solid var(--edge);
  border-radius: 0 0 14px 14px;
  background: var(--card);
}

.gate.refused { border-color: var(--red); background: #fdeae3 }
.gate.refused b { color: #a52a20 }
.actions { display: flex; flex: none; gap: 8px }
.actions > .primary { flex: 1 0 auto }
.verdict { flex: 1; font-size: .88rem; line-height: 1.3 }
.verdict p { margin: 0 }

.founders { display: none; grid-template-columns: 1fr 1fr 1fr; align-items: center; gap: 10px; padding: 8px 12px; border: 3px double #b78b35; border-radius: 12px; background: #fbf0d2 }
.founders p { margin: 0; font-size: .82rem; line-height: 1.25 }
.founders b { display: block; font-family: var(--font-heading); text-align: center }

/* At these widths a stall is too narrow for a refusal on one line. */
@media (max-width: 620px), (941px <= width <= 1150px) {
  .refusal { top: -5px; left: -2px; max-width: calc(100% - 18px); padding: 1px 3px; font-size: .62rem; line-height: 1.1; white-space: normal }
}

@media (941px <= width <= 1150px) {
  .actions { flex-direction: column }
}

@media (max-width: 940px) {
  .founders { display: grid }

  /* Here the gate is tall enough to hide the bucks' beads, if it stuck to the window. */
  .gate { position: static }
}

@media (max-width: 520px) {
  .pen { gap: 4px; padding: 0 5px 6px }
  .animal { padding: 14px 1px 6px }
  .cross { top: 0; right: 0 }
  .gate { flex-direction: column; align-items: stretch }
  .verdict { font-size: .82rem }
}
