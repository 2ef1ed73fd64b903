.editor { display: flex; flex: 1; flex-direction: column; gap: 0.5rem; }
.melody { border-radius: 6px; outline-offset: 4px; }
.selection { color: var(--muted-foreground); font-size: 0.8125rem; }

.tools { display: flex; flex-wrap: wrap; justify-content: space-between; gap: 0.25rem 0.5rem; }
.tools > div { display: flex; align-items: center; }
.segmented small { padding-inline: 0.45rem 0.2rem; }
.segmented button { min-width: 1.8rem; padding-inline: 0.2rem; }
