h1 { font-size: clamp(1.9rem, 4.4vw, 2.9rem); line-height: 1.1 }
h1 em { color: var(--primary-text); font-style: normal }
h1 em:first-child { color: var(--reserve) }
.how { margin-top: 0.6rem; font-size: 1.05rem }

.odds { --gap: 0.6rem }

.legs {
  display: grid;
  grid-template-columns: repeat(4, minmax(0, 1fr));
  gap: 0.5rem;
  margin: 0;
  padding: 0;
  list-style: none;
}

.legs li {
  --tone: var(--primary);
  display: grid;
  align-content: start;
  margin: 0;
  padding: 0.55rem 0.6rem;
  border-top: 3px solid var(--tone);
  border-radius: 0 0 var(--radius) var(--radius);
  background: color-mix(in srgb, var(--tone) 10%, var(--card));
}

.legs .swapped { --tone: var(--reserve) }
.legs small { display: flex; align-items: center; gap: 0.25rem; color: var(--muted-foreground) }

.follow-up { display: flex; flex-wrap: wrap; align-items: center; justify-content: space-between; gap: 0.5rem 1rem }
.segmented { width: 100% }
.segmented button { height: auto; min-width: 0; white-space: normal }
