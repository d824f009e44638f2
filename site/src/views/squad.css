.squad { display: grid; grid-template: auto 1fr / 21rem minmax(0, 1fr); gap: 1rem 2rem; align-items: start }
.roll { grid-area: 1 / 2 / 3; container: roll / inline-size }
textarea { min-height: 6rem }
.name { width: 100%; border-color: transparent; background: none; box-shadow: none }
.name:hover { border-color: var(--input) }

/* The table would rather scroll sideways than let its columns shrink. */
.squad :global(table) { min-width: 0 !important }
.squad :global(th:nth-child(2)) { width: 12.5rem }
.squad :global(th:nth-child(3)) { width: 6.2rem }
.squad :global(td) { padding-block: 0.25rem }

@media (max-width: 58rem) {
  .squad { grid-template: none / minmax(0, 1fr) }
  .roll { grid-area: auto }
  .squad :global(th:nth-child(3)) { width: 5.2rem }
  .squad :global(:is(td, th)) { padding-inline: 0.25rem }
}

/* A field can't wrap, so in a narrow list each name has a line to itself. */
@container roll (max-width: 38rem) {
  .squad :global(:is(table, thead, tbody)) { display: block }
  .squad :global(tr) { display: grid; grid-template-columns: 5rem minmax(0, 1fr) 5.4rem 3.3rem; align-items: center; border-bottom: 1px solid var(--border) }
  .squad :global(tr > :is(td, th):nth-child(n)) { width: auto; height: auto; border: 0; box-shadow: none }
  .squad :global(td:nth-child(1)) { grid-column: 1 / -1; padding-bottom: 0 }
  .squad :global(td:nth-child(2)) { grid-column: 1 / 3; padding-top: 0 }
}
