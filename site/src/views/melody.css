svg { display: block; width: 100%; overflow: visible; color: var(--family); }

.note { cursor: pointer; }
rect { fill: transparent; }
.body:hover rect { fill: color-mix(in srgb, var(--family) 7%, transparent); }
.selected .body rect { fill: color-mix(in srgb, var(--family) 14%, transparent); }

.padlock path { fill: none; stroke: var(--muted-foreground); stroke-width: 0.7; stroke-linejoin: round; }
.padlock:hover path, .locked path { stroke: var(--family); stroke-width: 1.2; }
.locked .case { fill: var(--family); }
