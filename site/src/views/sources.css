.sources { display: flex; flex-wrap: wrap; margin-inline: -0.6rem; }
.sources > :global(button) { padding-inline: 0.6rem; font-size: 0.875rem; }
.origin { margin-inline-start: auto; padding-inline-start: 1.5rem; }

textarea { font-family: ui-monospace, monospace; }
ul { display: grid; gap: 0.3rem; padding: 0; list-style: none; }
