.squad { display: grid; grid-template-columns: 21rem minmax(0, 1fr); gap: 2rem; align-items: start }
textarea { min-height: 6rem }
.name { width: 100%; min-width: 6rem; border-color: transparent; background: none; box-shadow: none }
.name:hover { border-color: var(--input) }
.squad :global(td) { padding-block: 0.25rem }

@media (max-width: 58rem) {
  .squad { grid-template-columns: minmax(0, 1fr) }
  .squad :global(:is(td, th)) { padding-inline: 0.25rem }
}
