.sessions {
  display: grid;
  grid-template-columns: repeat(auto-fill, minmax(min(20rem, 100%), 1fr));
  gap: 1rem;
  padding: 0;
  list-style: none;
}

li { display: grid; margin: 0 }
.session { display: flex; align-items: start; gap: 1rem; color: inherit; text-decoration: none }
.session:hover { border-color: var(--primary) }
h2 { font-size: 1.1rem }
p { margin: 0; font-size: 0.9rem }
.tested { margin-block: 0.3rem }

/* The date is drawn as a leaf from a tear-off calendar. */
.leaf { flex: none; display: grid; width: 3.2rem; overflow: hidden; border-radius: 0.45rem; text-align: center }
.leaf small { background: var(--lacquer); color: var(--ivory); font-size: 0.72rem; font-weight: 600; text-transform: uppercase }
.leaf b { padding-block: 0.25rem; background: var(--ivory); color: var(--soot); font: 700 1.6rem var(--font-heading) }
