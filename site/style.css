@import "stet/look";

@palette { color: #b5382f; gray: warm }

/* The page is a picture book, so it's on paper whatever the device prefers. */
body {
  min-height: 100dvh;
  background: var(--background);
  color: var(--foreground);
  --font-heading: "Iowan Old Style", "Palatino Linotype", Palatino, Georgia, serif;
  --background: #f8f0de;
  --foreground: #3a2a20;
  --muted-foreground: #6b5945;
  --card: #fffcf4;
  --popover: #fffcf4;
  --edge: #dccaa5;
  --branch: #a98c62;
  --red: #c23b30;
  --gold: #e0a818;
  --radius: 10px;
}

dialog h2 { font-size: 1.35rem }
h1, h2, h3 { font-family: var(--font-heading); letter-spacing: 0 }

.page { max-width: 1320px; margin: 0 auto; padding: 14px 24px 40px }
.page > header { display: flex; flex-wrap: wrap; align-items: center; justify-content: space-between; gap: 8px 24px; margin-bottom: 14px }
.page > .alert { margin: 0 0 14px }
.bad-link { display: flex; align-items: center; justify-content: space-between; gap: 12px }
.page h1 { font-size: 1.65rem; line-height: 1.15 }
.page > main { display: grid; grid-template-columns: minmax(0, 5fr) minmax(0, 6fr); gap: 28px; align-items: start }

.page > header button { border: 1px solid var(--edge); background: var(--card) }
.puzzle { margin-right: 6px; font: italic 1rem var(--font-heading); color: var(--muted-foreground) }

/* In the usual corner, a toast would cover "Propose this pair". */
.toasts { --toasts-inset: auto 0 1rem; width: fit-content; margin-inline: auto }
.toast, .toast button { background: var(--foreground); color: var(--card) }

.panel { align-self: stretch; align-content: start; display: grid; grid-template-columns: minmax(0, 1fr); gap: 12px }

@media (max-width: 940px) {
  .page { padding: 12px 10px 32px }
  .page > main { grid-template-columns: minmax(0, 1fr); gap: 18px }
  .panel.leading { order: -1 }
}

@media (max-width: 520px) {
  .page h1 { font-size: 1.3rem }
  .puzzle { font-size: .88rem; margin: 0 }
}

@media (prefers-reduced-motion: reduce) {
  *, ::before, ::after { animation: none !important; transition: none !important }
}
