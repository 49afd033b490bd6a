.portrait { display: grid; grid-template-columns: minmax(0, 1fr); justify-items: center; gap: 1px; width: 100% }
.portrait > :global(svg) { max-width: var(--figure, 104px) }
.name { font: 600 .95rem/1.25 var(--font-heading); white-space: nowrap }
.sex { margin-left: .25em; font: .8em var(--font-sans); color: var(--muted-foreground) }
