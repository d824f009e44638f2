@import "stet/look";

@palette { color: #b8281e; gray: warm }

:root {
  --font-heading: "Iowan Old Style", Charter, Georgia, "Liberation Serif", serif;
  --font-size: 15px;
  --radius: 0.6rem;
  --background: light-dark(#fbf7ef, #171514);
  --reserve: light-dark(#0b6b72, #5cc5c9);

  /* The boat is painted the same by day and by night. */
  --lacquer: #a81e16;
  --flame: #e5452c;
  --gold: #f3c152;
  --jade: #1f9d6b;
  --teak: #4a2314;
  --ivory: #fff6e4;
  --soot: #27160f;
}

h1, h2 { font-family: var(--font-heading); letter-spacing: -0.01em }
h1 { font-size: 2rem; font-weight: 700 }
h2 { font-size: 1.25rem; font-weight: 700 }

:where(main) :where(p, h1, h2) { margin-block: 0 }
main { overflow-wrap: anywhere }
main.flow { max-width: 74rem }

.brand { font: 700 1.15rem var(--font-heading) }

.seal {
  display: grid;
  place-items: center;
  width: 1.9rem;
  height: 1.9rem;
  border-radius: 0.45rem;
  background: var(--lacquer);
}

.seal svg { color: var(--gold) }

.history { --gap: 0; flex-wrap: nowrap }

.sample-notice {
  display: flex;
  flex-wrap: wrap;
  align-items: center;
  justify-content: space-between;
  gap: 0.5rem 1rem;
  padding: 0.5rem 0.6rem 0.5rem 1rem;
  border-radius: var(--radius);
  background: color-mix(in srgb, var(--gold) 22%, var(--background));
  font-size: 0.93rem;
}

.sample-notice p { flex: 1 1 20rem; max-width: none }

hgroup h1 + p { margin-top: 0.3rem }

.eyebrow {
  margin-block: 0.6rem 0.4rem;
  font-size: 0.78rem;
  font-weight: 600;
  letter-spacing: 0.08em;
  text-transform: uppercase;
}

/* A screen has its words on one side and the boat on the other. On a phone the boat comes between
   the lead and the rest. */
.beside-water {
  display: grid;
  grid-template: auto 1fr / minmax(0, 1fr) 22rem;
  gap: 2rem 2.5rem;
  align-items: start;
}

.beside-water > .stack { --gap: 1.5rem }
.beside-water section.stack { --gap: 0.7rem }

.water {
  --ripple: rgb(255 255 255 / 0.05);
  position: sticky;
  top: 4.25rem;
  display: grid;
  grid-area: 1 / 2 / 3;
  grid-template-columns: minmax(0, 1fr);
  justify-items: center;
  gap: 0.75rem;
  padding: 1rem;
  overflow: hidden;
  border-radius: 1.1rem;
  background:
    radial-gradient(circle at 50% 0, transparent 19px, var(--ripple) 20px 21px, transparent 22px) 0 0 / 42px 44px,
    radial-gradient(circle at 50% 0, transparent 19px, var(--ripple) 20px 21px, transparent 22px) 21px 22px / 42px 44px,
    linear-gradient(#0f5f66, #093943);
  color: var(--ivory);
  print-color-adjust: exact;
}

.water .ghost { color: inherit }
.water .ghost:hover { background: rgb(255 255 255 / 0.15) }
.water h2 { color: inherit }
.water .caption { margin: 0; font-size: 0.85rem; text-align: center }
.seat-menu { max-height: min(20rem, 60vh); overflow-y: auto }

@media (max-width: 58rem) {
  .beside-water { grid-template: none / minmax(0, 1fr) }
  .water { position: static; grid-area: auto }
}
