.sheet-music { display: grid; grid-template-columns: minmax(0, 1fr); gap: 1.25rem; }
p { margin: 0; overflow-wrap: anywhere; }

.edition { margin-top: 0.25rem; color: var(--muted-foreground); text-align: center; text-wrap: balance; }
.moved { font: italic 1rem var(--font-heading); text-align: center; }

.credits { display: flex; align-items: end; justify-content: space-between; gap: 1rem; margin-top: 0.5rem; }
.pace { flex: none; font: 600 1.1rem var(--font-heading); }
.pace svg { display: inline; width: 0.6em; height: 1.25em; fill: currentColor; vertical-align: -0.1em; }
.players { display: grid; font: italic 1rem var(--font-heading); text-align: end; }
.players span { color: var(--family); }

h4 { margin: 0 0 0.25rem; font: 600 1.1rem var(--font-heading); }
h4 em { margin-inline-start: 0.75rem; }

.line { display: block; width: 100%; margin-bottom: 1rem; overflow: visible; scroll-margin-block: 7rem 30vh; }
.line:last-child { margin-bottom: 0; }

.bar-number { fill: var(--foreground); font: italic 11px var(--font-heading); }

/* A line stays whole, with its section's name, and dark enough to read from a stand. */
@media print {
  .sheet-music { display: block; --staff-line: #555; --muted-foreground: #333; }
  .section, .footnote { margin-top: 1rem; }
  h4 { break-after: avoid; }
  .line { break-inside: avoid; }
  .footnote { break-before: avoid; }
}
