.cards { grid-template-columns: repeat(auto-fill, minmax(min(13.5rem, 100%), 1fr)); gap: 0.75rem; }
.job { display: flex; align-items: start; gap: 0.7rem; padding: 0.85rem; }
.job a { font-weight: 600; }
.job p { margin: 0.15rem 0 0; color: var(--muted-foreground); font-size: 0.8125rem; }

.symbol {
  display: grid;
  flex: none;
  place-items: center;
  width: 2.1rem;
  height: 2.1rem;
  border-radius: 50%;
  color: var(--primary-text);
  background: var(--secondary);
}

.symbol span { display: grid; }
