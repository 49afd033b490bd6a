h2 { margin: 0 }
fieldset { display: grid; gap: 8px; margin: 0; padding: 0; border: 0 }

.level { display: flex; align-items: center; gap: 12px; padding: 10px 14px; border: 1px solid var(--edge); border-radius: 10px; font-weight: normal; cursor: pointer }
.level:has(:checked) { border-color: var(--red); background: #fdf1e4 }
.level b { display: block; font: 600 1.1rem var(--font-heading) }
.level small { display: block; color: var(--muted-foreground) }
