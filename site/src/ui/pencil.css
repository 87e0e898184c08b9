polygon { fill: currentColor; stroke: currentColor; stroke-linejoin: round; stroke-linecap: round }
.true-place { color: var(--pencil); opacity: 0.22 }
.in-trouble { color: var(--trouble); opacity: 0.3 }
.move { stroke: var(--pencil); stroke-width: 0.7; stroke-linecap: round }

text {
  font: 700 4.4px var(--font-sans);
  text-anchor: middle;
  fill: var(--pencil);
  stroke: var(--swell-paper);
  stroke-width: 1;
  paint-order: stroke;
}
