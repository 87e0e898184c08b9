.target { fill: transparent }
.body { fill: var(--paint) }
.body, path { stroke: #0008; stroke-width: 1.2px; vector-effect: non-scaling-stroke }
path { fill: none }

.line { --paint: #ece5d6 }
.fixture { --paint: #b9b2a8 }
.furniture { --paint: #dfae70 }
.zone .body { stroke: #fff7; stroke-dasharray: 5 4 }
.is-curtain { --paint: #cf3f55 }
.is-door { --paint: #f08c3a }
.is-window { --paint: #8fcdec }
.is-platform { --paint: #ffffff1c }
.is-rug { --paint: #cf3f5540 }
.is-chair, .is-sofa, .is-bed { --paint: #e39c9a }
.is-lamp { --paint: #ffe28a }
.is-plant { --paint: #8cc487 }
.is-prop { --paint: #c4aee8 }
.is-edge .body { fill: none; stroke: none }
.is-edge path { stroke: #ece5d6; stroke-width: 3px; stroke-dasharray: 14 8 }

text {
  fill: #f3ede2;
  stroke: #2a2423;
  stroke-width: 0.25em;
  stroke-linejoin: round;
  paint-order: stroke;
  text-anchor: middle;
  dominant-baseline: central;
  pointer-events: none;
}

.on-piece { fill: #261d17; stroke: none; font-weight: 600 }
