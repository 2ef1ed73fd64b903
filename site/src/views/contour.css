svg { display: block; width: 100%; overflow: visible; }
rect { fill: var(--family); }
circle { fill: var(--gold-wash); stroke: var(--gold); stroke-width: 1.2; }
