.score { display: grid; gap: 1.25rem; }
svg { display: block; width: 100%; overflow: visible; break-inside: avoid; }

.given-up { color: var(--muted-foreground); fill: currentColor; opacity: 0.55; }
.clash { fill: var(--clash); font-size: 11px; font-weight: 700; }
