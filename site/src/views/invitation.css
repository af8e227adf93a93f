/* On a small screen, app.css puts the headline on one line, or moves it beside the house. */
.invitation, .headline, .answers { order: var(--buttons-order, 0) }

.invitation {
  display: var(--invitation-display, grid);
  gap: 0.4rem;
  padding-block: var(--invitation-top-margin, 0.4rem) 0.4rem;
  text-align: center;
}

.headline {
  grid-area: var(--headline-area, auto);
  display: var(--headline-display, grid);
  grid-template-columns: 1fr;
  align-items: baseline;
  justify-content: space-evenly;
  gap: var(--headline-gap, 0.4rem);
}

h2 { margin: 0; font: 700 1.2rem var(--font-heading) }
p { margin: 0; font-size: 1.1rem }
.total { color: var(--brass); font: 700 1.8rem/1.1 var(--font-heading); font-variant-numeric: lining-nums }
.answers { grid-column: 1 / -1; display: flex; gap: 0.4rem }
.answers button { flex: 1; height: 2.75rem }
