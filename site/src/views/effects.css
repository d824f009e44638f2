.replay { display: flex; flex-wrap: wrap; align-items: center; gap: 0.5rem 1rem; padding: 0.6rem 1rem 0.6rem 0.6rem }
.replay button { width: 6.4rem }
.replay input { flex: 1 1 8rem; width: auto }
.as-of { flex: 0 0 14.5rem; font-variant-numeric: tabular-nums }

.findings { container-type: inline-size }

/* The table would rather scroll sideways than let its columns shrink. */
.effects :global(table) { min-width: 0 !important }
.effects :global(td) { height: auto; padding-block: 0 }
.effects :global(:is(td, th)) { padding-inline: 0.4rem !important }
.effects :global(th:nth-child(1)) { width: 27% }
.effects :global(th:nth-child(3)) { width: 4.9rem }
.effects :global(th:nth-child(4)) { width: 6.6rem }
.effects :global(th:nth-child(5)) { width: 5.2rem }

.who, .untested { font-weight: 600 }
.who { display: inline; margin-inline-end: 0.4rem; text-align: start; white-space: normal }
.who:hover { text-decoration: underline }
.grouped { white-space: nowrap }
.limits { font-size: 0.88rem }

/* The bar shows the range and the boat shows the places, so those columns are the first to go. */
@container (max-width: 39rem) {
  .effects :global(th:nth-child(1)) { width: 36% }
  .effects :global(:is(td, th):nth-child(n + 4)) { display: none }
}
