.heading { display: flex; align-items: center; justify-content: space-between; gap: 0.5rem; width: 100% }
.heading + .caption { justify-self: start; margin-top: -0.7rem }
.oddity { color: var(--gold); font-weight: 600 }
small { margin-inline-start: auto; padding-inline-start: 1rem; color: var(--muted-foreground) }
