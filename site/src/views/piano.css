.piano {
  display: flex;
  height: 5rem;
  border-top: 3px solid var(--family);
  user-select: none;
}

button {
  display: flex;
  flex: 1;
  align-items: end;
  justify-content: center;
  min-width: 0;
  min-height: 0;
  height: 100%;
  padding: 0 0 0.2rem;
  border: 0.5px solid #c9bfb1;
  border-radius: 0 0 5px 5px;
  background: var(--ivory);
  color: #655c50;
  font-size: 0.7rem;
  touch-action: manipulation;
}

button:hover { background: color-mix(in srgb, var(--family) 20%, white); }

/* A black key takes no room in the row, and overhangs its two neighbors. */
.black {
  z-index: 1;
  flex: none;
  width: 4.4%;
  height: 58%;
  margin-inline: -2.2%;
  border: 0;
  background: #2e2823;
}

.black:hover, button:active { background: var(--family); }
