.help { display: grid; gap: 0.8rem }
h2 { margin: 0; outline: none; color: var(--brass); font: italic 700 1.5rem var(--font-heading) }
h3 { margin: 0; color: var(--brass); font: italic 700 1.15rem var(--font-heading) }
p, ul { margin: 0 }
ul { display: grid; gap: 0.4rem; padding-left: 1.1rem }

.keys :global(dl) { display: block; margin: 0; columns: 12rem 2; column-gap: 2rem }
.keys :global(dl > div) { padding-block: 0.25rem; break-inside: avoid }

/* A phone has no keys to press. */
@media (hover: none) {
  .keys { display: none }
}
