.heading { display: flex; align-items: center; gap: 0.15rem; width: 100% }
h2 { flex: 1; font-size: 1.15rem; white-space: nowrap }
.heading + .caption { justify-self: start; margin-top: -0.7rem }
.oddity { color: var(--gold); font-weight: 600 }
small { margin-inline-start: auto; padding-inline-start: 1rem; color: var(--muted-foreground) }
