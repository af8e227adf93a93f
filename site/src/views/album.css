.album { display: grid; gap: 0.8rem }
h2 { margin: 0; outline: none; color: var(--brass); font: italic 700 1.5rem var(--font-heading) }
p { margin: 0 }
ol { display: grid; gap: 0.6rem; margin: 0; padding: 0; list-style: none }
ol:empty { display: none }

.entry {
  display: grid;
  gap: 0.4rem;
  margin: 0;
  padding: 0.6rem 0.85rem;
  border-radius: var(--radius);
  background: rgb(0 0 0 / 0.28);
}

h3 { display: flex; align-items: baseline; gap: 0.6rem; margin: 0; font: 700 1.3rem var(--font-heading) }
h3, dd { font-variant-numeric: lining-nums tabular-nums }
.place { color: var(--muted-foreground); font-size: 1rem }
.total { color: var(--brass) }

dl { display: grid; grid-template-columns: 1fr auto; gap: 0.1rem 0.6rem; margin: 0; font-size: 0.9rem }
dt, dd { margin: 0 }
dt { color: var(--muted-foreground); font-weight: normal }
dd { text-align: right }

/* A full album is longer than a phone's screen, so the way out stays in view. */
.primary { position: sticky; bottom: 0; box-shadow: 0 0 0.6rem 0.3rem rgb(0 0 0 / 0.5) }
.entry :global(:is(button, input)) { scroll-margin-bottom: 5rem }
