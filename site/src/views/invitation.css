.invitation { display: grid; gap: 0.4rem; padding-block: 0.4rem; text-align: center }
.headline { display: grid; gap: 0.4rem }
h2 { margin: 0; font: 700 1.2rem var(--font-heading) }
p { margin: 0; font-size: 1.1rem }
.total { color: var(--brass); font: 700 1.8rem/1.1 var(--font-heading); font-variant-numeric: lining-nums }
.answers { display: flex; gap: 0.4rem }
.answers button { flex: 1; height: 2.75rem }
