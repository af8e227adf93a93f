.offers { display: flex; flex-wrap: wrap; gap: 0.4rem }
.retry { display: flex; flex: 1 1 17rem; align-items: center; gap: 0.4rem; white-space: nowrap }
.retry button { flex: 1; min-width: 0; padding-inline: 0 }
.offers > button { flex: 1 1 auto }
