.guest-book {
  padding: 0.6rem 0.85rem;
  border-left: 6px solid #8c2f28;
  border-radius: 3px var(--radius) var(--radius) 3px;
  background: #f4e9cf;
  color: #3a2a18;
  font-family: var(--font-heading);
  font-variant-numeric: lining-nums;
  line-height: 1.25;
}

h2 { margin: 0; color: #8c2f28; font-size: 1.05rem; font-style: italic }
p { margin: 0.3rem 0 0.1rem; font-size: 0.95rem }
ol { margin: 0; padding: 0; list-style: none }

li {
  display: grid;
  grid-template-columns: 1fr auto;
  gap: 0.1rem 0.6rem;
  margin: 0.35rem 0 0;
  padding-top: 0.35rem;
  border-top: 1px solid #d9c69c;
}

.launch, .tally { grid-column: 1 / -1 }
.launch { color: #66533a; font-size: 0.85rem }
.tally { display: flex; flex-wrap: wrap; gap: 0.2rem; font-size: 0.8rem }
.tally span { padding: 0 0.3rem; border-radius: 0.5rem; background: #e5d4ab }
.tally .loss { background: #33282a; color: #ffc0ae }
.points.loss { color: #a3261c }
