/* The sheet is as large as it can be while all of it is in the window. */
.desk {
  --ground: var(--swell-paper);
  width: min(100%, max(100dvh - 9.5rem, 24rem) * var(--shape));
  justify-self: center;
  border-radius: 4px;
  box-shadow: 0 1px 2px #0003, 0 8px 28px #0002;
}

.legend { display: flex; flex-wrap: wrap; justify-content: center; gap: 0.4rem 1.5rem; font-size: 0.85rem }
.legend span { display: flex; align-items: center; gap: 0.4rem; color: var(--muted-foreground) }
.legend i { width: 1rem; height: 1rem; border-radius: 3px }
.swatch-true { background: color-mix(in srgb, var(--pencil) 25%, var(--swell-paper)) }
.swatch-trouble { background: color-mix(in srgb, var(--trouble) 30%, var(--swell-paper)) }
.legend .swatch-move { height: 3px; background: var(--pencil) }
