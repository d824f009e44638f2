.squad { display: grid; grid-template: auto 1fr / 21rem minmax(0, 1fr); gap: 1rem 2rem; align-items: start }
.roll { grid-area: 1 / 2 / 3 }
textarea { min-height: 6rem }
.name { width: 100%; border-color: transparent; background: none; box-shadow: none }
.name:hover { border-color: var(--input) }

/* The table would rather scroll sideways than let its columns shrink. */
.squad :global(table) { min-width: 0 !important }
.squad :global(th:nth-child(3)) { width: 6.2rem }
.squad :global(td) { padding-block: 0.25rem }

@media (max-width: 58rem) {
  .squad { grid-template: none / minmax(0, 1fr) }
  .roll { grid-area: auto }
  .squad :global(th:nth-child(3)) { width: 5.2rem }
  .squad :global(:is(td, th)) { padding-inline: 0.25rem }
}
