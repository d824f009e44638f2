.replay { display: flex; flex-wrap: wrap; align-items: center; gap: 0.5rem 1rem; padding: 0.6rem 1rem 0.6rem 0.6rem }
.replay button { width: 6.4rem }
.replay input { flex: 1 1 8rem; width: auto }
.as-of { flex: 0 0 14.5rem; font-variant-numeric: tabular-nums }

.effects :global(table) { min-width: 0 !important }
.effects :global(td) { height: auto; padding-block: 0 }
.effects :global(th:nth-child(1)) { width: 27% }
.effects :global(th:nth-child(3)) { width: 4.8rem }
.effects :global(th:nth-child(4)) { width: 8rem }
.effects :global(th:nth-child(5)) { width: 6.2rem }
.who, .untested { font-weight: 600 }
.who { display: inline; margin-inline-end: 0.4rem; text-align: start; white-space: normal }
.who:hover { text-decoration: underline }
.grouped { white-space: nowrap }
.limits { font-size: 0.88rem }

@media (max-width: 34rem) {
  .effects :global(th:nth-child(1)) { width: 34% }
  .effects :global(:is(td, th)) { padding-inline: 0.3rem }
  .effects :global(:is(td, th):nth-child(n + 4)) { display: none }
}
