.change { display: grid; grid-template-columns: max-content 1fr; gap: 0.3rem 0.9rem; margin: 0; align-items: baseline; }
dt { color: var(--muted-foreground); font-size: 0.85em; font-weight: normal; margin: 0; }
dd { margin: 0; white-space: pre-wrap; overflow-wrap: anywhere; }
del, ins { padding: 0.1em 0.35em; border-radius: 3px; box-decoration-break: clone; text-decoration: none; }
del { background: var(--destructive-soft); color: var(--destructive); }
ins { background: var(--success-soft); color: var(--foreground); font-weight: 600; }
