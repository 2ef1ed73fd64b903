.terms { display: grid; gap: 0.6rem; padding-top: 0.75rem; border-top: 1px solid var(--border); }
.row { align-items: center; gap: 0.5rem 1.25rem; }
.inline { display: flex; align-items: center; gap: 0.5rem; font-weight: 400; white-space: nowrap; }
.inline select { width: auto; }
.inline input { width: 6rem; }
.allowance { min-width: 7.25rem; }
