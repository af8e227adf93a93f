.offers { display: flex; flex-wrap: wrap; gap: 0.4rem }
.retry { display: flex; flex: 1 1 17rem; align-items: center; gap: 0.4rem; white-space: nowrap }
.retry button { flex: 1; min-width: 0; padding-inline: 0 }
.offers > button { flex: 1 1 auto }
.outcome { flex-basis: 100%; min-width: 0; color: var(--muted-foreground); font-size: 0.9rem }
.outcome:empty { margin-top: -0.4rem }
