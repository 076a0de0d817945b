.change {
  display: grid;
  grid-template-columns: max-content 1fr;
  gap: 0.3rem 0.9rem;
  margin: 0;
  align-items: baseline;
}

dt { color: var(--muted-foreground); font-size: 0.85em; font-weight: normal; margin: 0; }
dd { margin: 0; white-space: pre-wrap; overflow-wrap: anywhere; }
.replacement { grid-column: 1 / -1; font-weight: 600; }

del, ins {
  padding: 0.1em 0.35em;
  border-radius: 3px;
  box-decoration-break: clone;
  text-decoration: none;
}

del { background: var(--destructive-soft); color: var(--destructive); }
ins { background: var(--success-soft); color: var(--foreground); font-weight: 600; }

.entry { padding-inline-start: 1rem; border-inline-start: 3px dotted var(--madder); }
.entry.withdrawn { border-color: var(--input); }
h3 { margin: 0; font-size: 1.1em; }
.detail { margin: 0; color: var(--muted-foreground); font-size: 0.9em; }
.detail.precedence { color: var(--foreground); font-weight: 600; }
.version { margin-top: 0.5rem; }
.place { margin: 0 0 0.25rem; font-weight: 600; }
