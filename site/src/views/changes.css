.changes {
  display: grid;
  gap: 0.2rem;
  margin: 0;
  padding: 0.1rem 0 0.1rem 0.7rem;
  border-inline-start: 3px solid var(--reserve);
  font-size: 1.05rem;
  list-style: none;
}

.changes li { margin: 0 }
