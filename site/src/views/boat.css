.boat {
  width: 14.5rem;
  margin-inline: auto;
  filter: drop-shadow(0 6px 10px rgb(0 20 25 / 0.4));
}

svg { display: block; width: 100%; overflow: visible }
.planks { fill: var(--lacquer); stroke: var(--gold); stroke-width: 3 }
.deck { fill: var(--teak) }
.red { fill: var(--flame) }
.green { fill: var(--jade) }
.gold { fill: var(--gold) }
.ivory { fill: var(--ivory) }
.ink { fill: var(--soot) }
.edged { stroke: var(--gold); stroke-width: 1.8 }
.line { fill: none; stroke: var(--gold); stroke-width: 1.8; stroke-linecap: round }
.wake { fill: none; stroke: rgb(255 255 255 / 0.3); stroke-width: 2; stroke-linecap: round; stroke-dasharray: 26 7 4 7 }

.hull {
  display: grid;
  gap: 0.25rem;
  margin-inline: 0.09rem;
  padding: 0.1rem 0.35rem;
  border-inline: 0.19rem solid var(--gold);
  background: linear-gradient(to right, var(--lacquer) 0.85rem, var(--teak) 0 calc(100% - 0.85rem), var(--lacquer) 0);
}

.thwart {
  display: grid;
  grid-template-columns: minmax(0, 1fr) 1.3rem minmax(0, 1fr);
}

.row-number { align-self: center; color: var(--gold); font-size: 0.7rem; text-align: center }

.hull :global(.seat) {
  position: relative;
  display: grid;
  grid-template-columns: minmax(0, 1fr);
  align-content: center;
  height: auto;
  min-height: 2rem;
  padding: 0.05rem 0.2rem;
  border: 1px dashed rgb(255 255 255 / 0.35);
  border-radius: 0.45rem;
  background: none;
  color: var(--ivory);
  font-size: 0.82rem;
  font-weight: 550;
  line-height: 1.1;
  text-align: center;
  white-space: normal;
  transition: background-color 0.2s;
}

.hull :global(.seat.taken) { border: 0; background: var(--ivory); color: var(--soot) }
.hull :global(.seat.safe) { background: #12774f; color: var(--ivory) }
.hull :global(.seat.marked) { background: var(--gold); box-shadow: 0 0 0 2px var(--teak), 0 0 0 4px var(--gold) }

/* Each seat that's taken has a paddle over the side. */
.hull :global(.seat.taken)::before {
  --reach: 1;
  content: "";
  position: absolute;
  top: 0.6rem;
  left: 100%;
  width: 2.3rem;
  height: 0.7rem;
  background: #e9cf9f;
  clip-path: polygon(0 38%, 42% 38%, 58% 4%, 100% 0, 100% 100%, 58% 96%, 42% 62%, 0 62%);
  transform: scaleX(var(--reach)) rotate(-18deg);
  transform-origin: 0 50%;
  pointer-events: none;
}

.hull :global(.seat.taken:first-child)::before { --reach: -1; left: 0 }

@media (prefers-reduced-motion: no-preference) {
  .hull :global(.seat.taken)::before { animation: stroke 1.1s ease-in-out 2 }
}

@keyframes stroke {
  55% { transform: scaleX(var(--reach)) rotate(26deg) }
}
