.score { display: grid; gap: 0.75rem; }
svg { display: block; width: 100%; overflow: visible; break-inside: avoid; }

.brace { stroke: var(--muted-foreground); stroke-width: 2; }
.voice { color: var(--family); }

.mark circle { fill: var(--gold-wash); stroke: var(--gold); stroke-width: 2; }
.mark path { fill: var(--muted-foreground); opacity: 0.55; }

.clash { fill: var(--clash); font-size: 11px; font-weight: 700; }
.playhead { stroke: var(--gold-wash); stroke-width: 5; stroke-linecap: round; }
