.walk { display: grid; grid-template-columns: minmax(0, 1fr) auto; align-items: end; gap: 0.4rem 0.5rem; }

/* There's room for a refusal, so that what follows it stays put. */
.walk p { grid-column: 1 / -1; min-height: 3lh; margin: 0; font-size: 0.8125rem; overflow-wrap: anywhere; }

.count { margin: 0 0 0.4rem; }
dl { display: block; margin: 0; }
dl div { display: flex; justify-content: space-between; gap: 1rem; padding-block: 0.1rem; }
dl div:last-child { margin-top: 0.3rem; padding-top: 0.4rem; border-top: 3px double var(--staff-line); }
dt, dd { margin: 0; color: inherit; font: inherit; }
dd { font-weight: 600; font-variant-numeric: tabular-nums; }
