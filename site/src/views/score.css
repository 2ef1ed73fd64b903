.score { display: grid; gap: 1.25rem; }
svg { display: block; width: 100%; overflow: visible; break-inside: avoid; }

.brace { stroke: var(--muted-foreground); stroke-width: 2; }
.voice { color: var(--family); }
.instrument { fill: var(--family); font: italic 11px var(--font-heading); }

.mark circle { fill: var(--gold-wash); stroke: var(--gold); stroke-width: 2; }
.given-up { color: var(--muted-foreground); fill: currentColor; opacity: 0.55; }

.clash { fill: var(--clash); font-size: 11px; font-weight: 700; }
.playhead { stroke: var(--gold-wash); stroke-width: 5; stroke-linecap: round; }

h3 { font-size: 1.4rem; font-style: italic; text-align: center; overflow-wrap: anywhere; }
h3 span { color: var(--family); }
.legend { color: var(--muted-foreground); font-size: 0.8125rem; }
