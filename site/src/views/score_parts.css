h3 { font-size: 1.4rem; font-style: italic; text-align: center; overflow-wrap: anywhere; }
h3 span { color: var(--family); }

.brace { stroke: var(--muted-foreground); stroke-width: 2; }
.playhead { stroke: var(--gold-wash); stroke-width: 5; stroke-linecap: round; }
.voice { color: var(--family); }
.instrument { fill: var(--family); font: italic 11px var(--font-heading); }

/* engraving/room.stet allows for the width of this line. */
.mark circle { fill: var(--gold-wash); stroke: var(--gold); stroke-width: 2; }

.legend { color: var(--muted-foreground); font-size: 0.8125rem; }
