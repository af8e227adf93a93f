.ending { order: var(--buttons-order, 0); display: grid; gap: 0.6rem; padding-block: 0.4rem; text-align: center }
h2 { margin: 0; font: 700 1.4rem var(--font-heading) }
p { margin: 0 }
.rating { font-size: 2.4rem; line-height: 1 }
.verdict { color: var(--brass); font-weight: 700 }
