.paper { display: block; width: 100%; color: black; background: var(--ground, white) }
.marks { fill: currentColor }
polyline { fill: none; stroke: currentColor }
.flat { fill: var(--ground, white) }
