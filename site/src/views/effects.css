.replay { display: flex; flex-wrap: wrap; align-items: center; gap: 0.5rem 1rem; padding: 0.6rem 1rem 0.6rem 0.6rem }
.replay button { width: 6.4rem }
.replay input { flex: 1 1 8rem; width: auto }
.as-of { flex: 0 0 14.5rem; font-variant-numeric: tabular-nums }

.effects :global(td) { height: auto; padding-block: 0 }
.effects :global(:is(td, th):first-child) { width: 30%; overflow-wrap: break-word }
.effects :global(.bar) { width: 32% }
.who, .untested { font-weight: 600 }
.who { display: inline; text-align: start; white-space: normal }
.who:hover { text-decoration: underline }
.grouped { margin-inline-start: 0.4rem; white-space: nowrap }
.limits { font-size: 0.88rem }

@media (max-width: 34rem) {
  .effects :global(:is(td, th)) { padding-inline: 0.3rem }
  .effects :global(:is(td, th):nth-child(n + 4)) { display: none }
}
