.scoreboard {
  order: var(--score-order, 0);
  display: grid;
  gap: 0.4rem;
  padding: 0.6rem 0.85rem;
  border-radius: var(--radius);
  background: rgb(0 0 0 / 0.28);
}

dl { display: flex; justify-content: space-between; gap: 0.75rem; margin: 0 }
dl > div:last-child { min-width: 3.6rem; text-align: right }
dt { color: var(--muted-foreground); font-size: 0.75rem }
dd { margin: 0; font: 700 1.45rem/1.15 var(--font-heading); font-variant-numeric: lining-nums tabular-nums }
.score { min-width: 2.8rem; color: var(--brass) }

.gauge { height: 4px; border-radius: 2px; background: rgb(255 255 255 / 0.12) }
.gauge div { height: 100%; border-radius: inherit; background: var(--brass) }

/* Room for two lines keeps the controls below from jumping. */
p { min-height: 2.6em; margin: 0; line-height: 1.3 }

.banner {
  margin: -0.6rem -0.85rem 0;
  padding: 0.15rem 0.85rem;
  border-radius: var(--radius) var(--radius) 0 0;
  background: #8c2f28;
  color: #fff3d6;
  font: 700 1.05rem var(--font-heading);
  font-variant-numeric: lining-nums;
}
