.piece {
  flex: 1;
  display: grid;
  grid-template-columns: 1.9rem minmax(0, 1fr) auto;
  gap: 0.3rem 0.6rem;
  align-items: center;
  min-width: 0;
  padding-block: 0.3rem 0.15rem;
}

.position {
  display: grid;
  place-items: center;
  height: 1.9rem;
  border-radius: 50%;
  background: var(--secondary);
  font-family: var(--font-heading);
}

.fields { display: flex; flex-wrap: wrap; align-items: center; gap: 0.4rem }
select { width: 5.4rem }
.meters { width: 5.4rem }
.meters input { min-width: 0; text-align: end }
.time { width: 5.6rem; font-weight: 600; font-variant-numeric: tabular-nums; text-align: end }
.time::placeholder { font-weight: 400 }
.problem { flex-basis: 100%; order: 1 }
.verdict { grid-column: 2 / -1; margin: 0; color: var(--muted-foreground); font-size: 0.88rem }
.verdict strong { color: var(--foreground) }
.changeover { grid-column: 2 / -1 }
.reason { margin-inline-end: 0.3rem }

.shown .position { background: var(--reserve); color: var(--background) }
.crew { flex: 1 1 9rem; min-width: 0; justify-content: start }
.crew span { overflow: hidden; text-overflow: ellipsis; white-space: nowrap }
.shown .crew { border-color: var(--reserve); background: color-mix(in srgb, var(--reserve) 12%, var(--card)); color: inherit }

@media (max-width: 34rem) {
  .piece { grid-template-columns: 1.9rem 3rem minmax(0, 1fr) 2.6rem 2.6rem; gap: 0.35rem }
  .fields { display: contents }
  select, .meters, .time { width: 100% }
  select { grid-area: 1 / 1 / 2 / 3 }
  .meters { grid-area: 1 / 3 }
  .time { grid-area: 1 / 4 / 2 / 6 }
  .position { grid-area: 2 / 1 }
  .crew { grid-area: 2 / 2 / 3 / 5 }
  .more { grid-area: 2 / 5 }
  .verdict, .problem, .changeover { grid-column: 1 / -1 }
}
