/* On a small screen, app.css parts the buttons from the choices, and puts the score between them. */
.launcher { display: var(--launcher-display, grid); gap: 0.7rem }
.go { order: var(--buttons-order, 0); grid-column: 1 / -1 }
fieldset { order: var(--choices-order, 0); grid-column: 1 / -1 }

fieldset { display: grid; gap: 0.7rem; min-width: 0; margin: 0; padding: 0; border: 0 }

.choice { display: flex; flex-wrap: wrap; gap: 0.3rem 0.4rem }
.choice button { flex: 1 1 auto; height: auto; min-height: 2.5rem; padding: 0.25rem 0.5rem }
.choice small { flex-basis: 100%; color: var(--muted-foreground); line-height: 1.3 }
.choice svg[viewBox="0 0 32 36"] { width: 1.7rem; height: 1.9rem }

.slider { display: flex; align-items: center; gap: 0.5rem }
.slider > span:first-child { flex: 0 0 2.8rem }
.slider input { flex: 1; min-width: 0 }
.reading { flex: 0 0 4.2rem; white-space: nowrap; color: var(--muted-foreground); font-variant-numeric: tabular-nums; text-align: right }

.go { display: flex; flex-wrap: wrap; gap: 0.4rem }
.go button { height: 2.75rem }
.go .primary { flex: 1 }

/* A replay's Stop makes four buttons, which have to share a row on a phone. */
.crowded button { padding-inline: 0.45rem }
.crowded .clear { width: min-content; white-space: normal; line-height: 1.1 }
