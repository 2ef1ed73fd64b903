.transport {
  display: flex;
  flex-wrap: wrap;
  align-items: center;
  gap: 0.75rem 1.25rem;
  margin-bottom: 1rem;
  padding-bottom: 1rem;
  border-bottom: 1px solid var(--border);
}

.primary { min-width: 6rem; }
.hear { min-width: 11.5rem; }
.pace { display: flex; align-items: center; gap: 0.5rem; white-space: nowrap; }
.pace input { width: 8rem; }
.pace .muted { min-width: 5.5rem; }

@media (min-width: 900px) { .pace { margin-inline-start: auto; } }
