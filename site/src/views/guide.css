.guide { width: min(780px, 100vw - 20px); max-width: none }
header { display: flex; align-items: center; justify-content: space-between; gap: 12px }
h2, h3, p, figure { margin: 0 }
ol { margin: 12px 0; padding-left: 1.3em; line-height: 1.45 }

.key { display: grid; grid-template-columns: repeat(auto-fit, minmax(260px, 1fr)); gap: 8px 18px; margin: 0 0 12px; padding: 0; font-size: .88rem }
.key li { display: flex; align-items: center; gap: 10px; margin: 0 }
.ring { border-radius: 50% }
.gold { box-shadow: 0 0 0 2px var(--gold) }
.red { box-shadow: 0 0 0 2px var(--red) }

.tool, .line { margin-bottom: 12px; font-size: .88rem; line-height: 1.35 }

section { display: grid; grid-template-columns: 2.1fr repeat(4, minmax(0, 1fr)); align-items: center; gap: 4px 14px; margin: 0; padding: 8px 0; border-top: 1px solid var(--edge) }
section p { font-size: .88rem; line-height: 1.35 }
figure > :global(.creature) { max-width: 90px; margin: auto }
figcaption { display: flex; flex-wrap: wrap; justify-content: center; gap: 0 2px; font-size: .78rem; text-align: center }
figcaption span { width: 100% }

@media (max-width: 600px) {
  section { grid-template-columns: repeat(4, minmax(0, 1fr)); gap: 4px 8px }
  section > div { grid-column: 1 / -1 }
}
