header {
  display: flex;
  flex-wrap: wrap;
  align-items: center;
  gap: 0.5rem 2rem;
  padding: 0.6rem 1.5rem;
  border-top: 4px solid var(--primary);
  border-bottom: 1px solid var(--border);
}

h1 { font-size: 1.35rem; margin: 0; white-space: nowrap }
main { max-width: 110rem; margin: auto; padding: 1.1rem 1.5rem 2rem }

@media (max-width: 600px) {
  header, main { padding-inline: 0.75rem }
}
