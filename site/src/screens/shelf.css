.piles { display: grid; gap: 1rem; padding: 0; list-style: none; }

.pile {
  display: grid;
  grid-template-columns: repeat(auto-fit, minmax(min(19rem, 100%), 1fr));
  gap: 1.25rem 2rem;
  align-items: start;
  margin: 0;
}

.pile h2 { margin: 0; }
.copies { width: 6.5rem; }
.job { color: var(--muted-foreground); }
.job.due { color: var(--destructive); font-weight: 600; }
.stock { display: flex; flex-flow: row wrap; align-items: end; }
.stock :global(label) { flex: 0 1 auto; min-width: 0; }
.stock button { align-self: end; }

.slip {
  display: grid;
  gap: 0.8rem;
  padding: 1rem 1.2rem;
  border: 1.5px dashed var(--input);
  background: var(--background);
  font-size: 0.8125rem;
  break-inside: avoid;
}

.slip > p { margin: 0; }
.slip-title strong { margin-inline-end: 0.4rem; font: italic 700 1.3rem var(--font-heading); }
.signed { color: var(--muted-foreground); font-style: italic; }

.slip-sheet { width: min(52rem, 100% - 1.5rem); max-width: none; }

.sheet {
  display: grid;
  grid-template-columns: repeat(auto-fill, minmax(min(19rem, 100%), 1fr));
  gap: 0.5rem;
}

@media print {
  .sheet-tools { display: none; }
  .slip-sheet { width: 100%; }
  .sheet { grid-template-columns: 1fr 1fr; }
  .slip { background: none; }
}
