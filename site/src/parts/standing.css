.standing {
  display: inline-flex;
  align-items: center;
  gap: 0.45rem;
  font-size: 0.875rem;
  white-space: nowrap;
}

.mark {
  display: inline-grid;
  place-items: center;
  flex: none;
  width: 1.5rem;
  height: 1.5rem;
  border-radius: 4px;
  vertical-align: middle;
  color: var(--muted-foreground);
  background: var(--secondary);
}

.faulty { color: white; background: var(--madder); }
.fixed { color: white; background: var(--moss); }
.unchecked, .sizes_unknown, .source_unknown { color: #3b2a05; background: var(--gorse); }
.clear { background: none; }
