/* The drawing has to fill its element exactly, or a piece wouldn't keep up with the pointer. */
svg {
  display: block;
  width: min(100%, max(100dvh - 14rem, 22rem) * var(--shape));
  margin: auto;
  outline: none;
  touch-action: none;
  user-select: none;
}

.wings { fill: transparent }
.boards { pointer-events: none }
.boards rect { fill: #37312f }
.boards path { stroke: #ffffff17; vector-effect: non-scaling-stroke }
.boards text { fill: #aaa198; text-anchor: middle }
.audience { letter-spacing: 0.5em }
.invitation { font-size: 1.4em }

.piece { cursor: grab; outline: none }
.piece[aria-pressed=true] :global(.target) { stroke: #6cc4ff; stroke-width: 4px; vector-effect: non-scaling-stroke }
.piece:focus-visible :global(.target) { stroke: white; stroke-width: 5px; vector-effect: non-scaling-stroke }

.grip { fill: white; stroke: #1d8fe0; stroke-width: 2px; vector-effect: non-scaling-stroke; cursor: crosshair }
.knob { fill: #1d8fe0; stroke: white; cursor: grab }
