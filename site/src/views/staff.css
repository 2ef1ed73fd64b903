.lines { stroke: var(--staff-line); stroke-width: 0.7; }
.bar { stroke: var(--muted-foreground); stroke-width: 0.9; }
.final { stroke-width: 3; }

.ink { fill: currentColor; }
.head, .rest { fill-rule: evenodd; }
.stem, .tie, .beam, .clef, .ledger { fill: none; stroke: currentColor; }
.beam { stroke-width: 3.6; }
.clef { stroke-width: 1.3; stroke-linecap: round; }
.meter, .length { font: bold 20px "Times New Roman", "Liberation Serif", serif; text-anchor: middle; }

.sounding { color: var(--gold); filter: drop-shadow(0 0 3px var(--gold-wash)); }
