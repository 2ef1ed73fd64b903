@import "stet/look";

@palette { color: #9a6b1f; gray: warm; buttons: ink }

:root {
  --font-heading: "Iowan Old Style", "Palatino Linotype", Palatino, Georgia, "Liberation Serif", serif;
  --radius: 10px;

  --linen: light-dark(#f8f2e8, #191614);
  --paper: light-dark(#fffdf9, #231f1c);
  --ivory: light-dark(#fff, #e8e1d6);
  --staff-line: light-dark(#b9ae9f, #5f574e);
  --gold: light-dark(#c08a12, #edc15c);
  --gold-wash: light-dark(#f9d97766, #edc15c33);
  --clash: light-dark(#c2410c, #ff9560);
}

/* Whatever belongs to a family takes its color. */
.side-first { --family: light-dark(#9c2a54, #f59ab8); }
.side-second { --family: light-dark(#17636b, #7fd0d3); }

html, body { background: var(--linen); }

main {
  display: grid;
  grid-template-columns: minmax(0, 1fr);
  gap: 2.5rem;
  max-width: 78rem;
  margin-inline: auto;
  padding: 2rem clamp(0.75rem, 3vw, 2rem) 4rem;
}

h1, h2, h3 { font-family: var(--font-heading); font-weight: 500; }
h2 { font-size: 1.75rem; }

.sheet {
  padding: clamp(0.75rem, 2vw, 1.25rem);
  border: 1px solid var(--border);
  border-radius: calc(var(--radius) * 1.4);
  background: var(--paper);
  box-shadow: 0 10px 30px -22px #4a341488;
}

/* Paper gets only the pairing's score and its tallies, or else the processional. */
@media print {
  html, body { background: none; }
  main { display: block; padding: 0; }
  .prints-pairing #processional, .prints-processional #pairings,
  .invitation, .families, .pairing-cards, .transport, .listening, .controls, .editions, .playhead,
  section > hgroup, details, button { display: none !important; }
  .sheet { padding: 0; border: 0; background: none; box-shadow: none; }
}
