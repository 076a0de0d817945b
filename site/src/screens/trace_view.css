.scroller { overflow-x: auto; padding: 0.5rem 2px 1rem; }
.tree { position: relative; }
ul { list-style: none; margin: 0; padding: 0; }
svg { position: absolute; max-width: none; }

.yarn { fill: none; stroke: var(--input); stroke-width: 6; }
.yarn.faulty { stroke: var(--madder); }
.yarn.fixed { stroke: var(--moss); }
.yarn.unchecked { stroke: var(--gorse); }
.ply { stroke: var(--background); stroke-dasharray: 1.5 6; opacity: 0.55; }

.node {
  --edge: var(--border);
  position: absolute;
  display: grid;
  grid-template-columns: minmax(0, 1fr) auto;
  grid-template-rows: auto 1fr auto;
  align-items: start;
  margin: 0;
  padding: 0.7rem 0.6rem 0.7rem 0.85rem;
  border: 1.5px solid var(--edge);
  border-radius: 0.7rem;
  background: var(--card);
}

.node.faulty { --edge: var(--madder); }
.node.fixed { --edge: var(--moss); }
.node.unchecked, .node.sizes_unknown, .node.source_unknown {
  --edge: var(--gorse);
  border-style: dashed;
}

.node > p { grid-column: 1 / -1; margin: 0; }
.names > * { margin: 0; overflow: hidden; text-overflow: ellipsis; white-space: nowrap; }
h3 { font-size: 1.05rem; }
.names p, .counts, .source, small { color: var(--muted-foreground); font-size: 0.8125rem; }

.verdict {
  grid-row: 2;
  align-self: center;
  display: flex;
  align-items: center;
  gap: 0.5rem;
  font-weight: 600;
}

.counts { grid-row: 3; }
.verdict small { font-weight: normal; }

.question { display: flex; flex-wrap: wrap; align-items: center; gap: 0.75rem; }
.question p { flex: 1 1 22rem; max-width: none; }
.question button { background: var(--card); }

/* The yarn shows each source, so the words are only for a screen reader. */
@media (min-width: 701px) {
  .source { position: absolute; width: 1px; height: 1px; overflow: hidden; clip-path: inset(50%); }
}

/* A phone has no room for the tree, so it gets a list. */
@media (max-width: 700px) {
  svg { display: none; }
  .tree, .node { position: static; width: auto !important; height: auto !important; }
  ul { display: grid; gap: 0.6rem; }
  .node { gap: 0.35rem; }
}
