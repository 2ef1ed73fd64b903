.editor { display: flex; flex: 1; flex-direction: column; gap: 0.5rem; }
.melody { border-radius: 6px; outline-offset: 4px; }
.selection { color: var(--muted-foreground); font-size: 0.8125rem; }

.tools { display: flex; flex-wrap: wrap; justify-content: space-between; gap: 0.25rem 0.5rem; }
.tools > div { display: flex; align-items: center; }
.segmented button { min-width: 2rem; padding-inline: 0.3rem; }
