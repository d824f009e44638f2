.why { margin-top: 0.6rem; font-size: 1.05rem }
.what-to-plan { display: flex; width: min(100%, 24rem) }
.what-to-plan button { flex: 1 }
.what-to-plan + .beside-water { margin-top: 1rem }
.calls-heading { display: flex; align-items: baseline; justify-content: space-between; padding-inline-end: 0.75rem }
.calls { display: grid; gap: 0.15rem; margin: 0; padding: 0; list-style: none }
.calls li { margin: 0 }

.call {
  display: grid;
  grid-template-columns: minmax(0, 1fr) minmax(0, 1fr) 6rem;
  gap: 0 1rem;
  align-items: center;
  width: 100%;
  padding: 0.45rem 0.75rem;
  border-radius: var(--radius);
  text-align: start;
}

.call:hover { background: var(--secondary) }
.call[aria-pressed="true"] { background: color-mix(in srgb, var(--gold) 22%, var(--background)); color: inherit }
.call small { color: var(--muted-foreground) }
.proviso { grid-column: 1 / -1; color: var(--muted-foreground); font-size: 0.85rem; white-space: normal }
.worth span { display: block; min-width: 0.4rem; height: 0.4rem; border-radius: 1rem; background: var(--reserve) }

@media (max-width: 34rem) {
  .call { grid-template-columns: minmax(0, 1fr) 5rem }
  .worth { grid-area: 1 / 2 / 3 }
}
