header {
  display: flex;
  flex-wrap: wrap;
  align-items: center;
  gap: 0.5rem 2rem;
  padding: 0.6rem 1.5rem;
  border-top: 4px solid var(--primary);
  border-bottom: 1px solid var(--border);
}

h1 { font-size: 1.35rem; margin: 0; white-space: nowrap }
hgroup p { margin: 0; font-size: 0.78rem; color: var(--muted-foreground) }
header :global([role=tablist]) { margin-inline: auto; border: 0; box-shadow: none }

.toolbar { display: flex; gap: 0.25rem }

.step-number {
  display: inline-grid;
  place-items: center;
  width: 1.35rem;
  height: 1.35rem;
  border-radius: 50%;
  background: var(--muted);
  font-size: 0.75rem;
}

:global([aria-selected=true]) > .step-number { background: var(--primary); color: var(--primary-foreground) }

main :global([role=tabpanel]) { margin: 0; padding: 0 }
main { max-width: 110rem; margin: auto; padding: 1.1rem 1.5rem 2rem }

@media (max-width: 600px) {
  header, main { padding-inline: 0.75rem }
  header :global([role=tab]) { font-size: 0.8rem }
  .step-number { display: none }
}

/* A browser scales a page to fit its paper, so the only braille that's printed is the PDF's. */
@media screen { .printout-note { display: none } }
@media print { main :global(svg.paper) { display: none } }
