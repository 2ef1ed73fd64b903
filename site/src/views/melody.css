svg { display: block; width: 100%; overflow: visible; color: var(--family); }

.note { cursor: pointer; }
rect { fill: transparent; }
.body:hover rect { fill: color-mix(in srgb, var(--family) 7%, transparent); }
.selected .body rect { fill: color-mix(in srgb, var(--family) 14%, transparent); }

.padlock path { fill: none; stroke: var(--staff-line); stroke-width: 1.1; stroke-linejoin: round; }
.padlock:hover path, .locked path { stroke: var(--family); }
.locked .case { fill: var(--family); }
