header {
  display: grid;
  grid-template-columns: minmax(0, 1fr);
  justify-items: center;
  gap: 0.75rem;
  margin-block: -1rem;
  text-align: center;
}

h1, p { margin: 0; }
h1 { font-size: clamp(2rem, 6vw, 3.4rem); line-height: 1.05; }

p {
  max-width: 34rem;
  color: var(--muted-foreground);
  font: italic 1.2rem / 1.4 var(--font-heading);
  text-wrap: balance;
}

svg {
  width: 100%;
  height: clamp(4rem, 8.3vw, 6.3rem);
  mask-image: linear-gradient(to right, transparent, black 12% 88%, transparent);
}

polyline { fill: none; stroke: var(--family); stroke-width: 0.6; opacity: 0.55; }
path { fill: var(--family); }
.ring { fill: none; stroke: var(--family); stroke-width: 4.5; }
