h2 { margin: 0; font-size: 1.2rem }
h3 { margin: 0; font-size: 1rem }
.verdict { display: flex; align-items: center; gap: 0.45rem; font-weight: 600 }

.problems, .left-off {
  display: grid;
  gap: 0.4rem;
  max-height: 19rem;
  overflow-y: auto;
  margin: 0;
  padding: 0;
  list-style: none;
}

li {
  display: flex;
  align-items: baseline;
  justify-content: space-between;
  gap: 0.5rem;
  padding: 0.45rem 0.6rem;
  border-radius: var(--radius);
  background: color-mix(in srgb, var(--trouble) 10%, transparent);
  font-size: 0.9rem;
  overflow-wrap: anywhere;
}

.left-off li { background: var(--muted) }
li button { flex: none }
