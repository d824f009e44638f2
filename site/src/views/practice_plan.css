h1 { font-size: clamp(1.9rem, 4.4vw, 2.9rem); line-height: 1.1 }
h3 { margin: 0; font-size: 1.05rem }
.lead { margin-top: 0.6rem; font-size: 1.05rem }
.fewer { max-width: none }

.swaps, .stops { display: grid; grid-template-columns: repeat(auto-fill, minmax(min(100%, 18rem), 1fr)); gap: 0.75rem }
.odds { --gap: 0.4rem; align-content: start; justify-content: normal }
.stops { gap: 1.25rem }
.stop h3 { margin-bottom: 0.4rem }

/* The table would rather scroll sideways than let its columns shrink. */
.chart :global(table) { min-width: 0 !important; table-layout: fixed }
.chart :global(:is(td, th)) { height: auto; padding: 0.25rem 0.15rem !important; text-align: center }
.chart :global(th) { width: auto }
.chart :global(th:first-child) { width: 2.5rem }

.paddler {
  --tone: var(--primary);
  display: block;
  padding: 0.35rem 0.2rem;
  border-radius: 0.45rem;
  background: color-mix(in srgb, var(--tone) 10%, var(--card));
}

.reserve { --tone: var(--reserve); box-shadow: inset 0 0 0 2px var(--tone); font-weight: 600 }

.segmented { width: 100% }
.segmented button { min-width: 0; padding-inline: 0 }
