@import "stet/look";

@palette { color: #9c2338; gray: warm }

:root {
  --font-heading: "Iowan Old Style", Palatino, Georgia, "Liberation Serif", serif;

  /* The drawings keep these colors in dark mode too, as real paper would. */
  --swell-paper: #f8f2e2;
  --pencil: #1668b8;
  --trouble: #d92d20;
}

h1, h2 { font-family: var(--font-heading) }
aside h2 { margin: 0; font-size: 1.2rem }
aside p { margin: 0 }
aside section { display: grid; gap: 0.7rem }
aside section + section { border-top: 1px solid var(--border); padding-top: 1rem }

/* Each step has a drawing, with a column of controls beside it. */
.workspace { display: grid; grid-template-columns: minmax(0, 1fr) 19.5rem; gap: 1.5rem; align-items: start }
.workspace > * { display: grid; grid-template-columns: minmax(0, 1fr); gap: 1rem }

/* On the right, a toast would cover the fields that it's about. */
.toasts { --toasts-inset: auto auto 1rem 1rem }

.pair { display: grid; grid-template-columns: repeat(2, minmax(0, 1fr)); gap: 0.6rem }
.pair :is(input, select) { width: 100%; min-width: 0 }
.hint { color: var(--muted-foreground); font-size: 0.85rem; margin: 0 }

@media (max-width: 900px) {
  .workspace { grid-template-columns: minmax(0, 1fr) }
}
