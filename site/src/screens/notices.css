.post {
  display: grid;
  grid-template-columns: 17rem minmax(0, 44rem);
  gap: 2rem;
  align-items: start;
}

.recipients { max-height: 70vh; margin: 0; padding: 2px; overflow-y: auto; list-style: none; }
.recipients li { margin: 0; }

.recipients a {
  display: flex;
  align-items: center;
  gap: 0.75rem;
  padding: 0.65rem 0.75rem;
  border-radius: var(--radius);
  color: inherit;
  text-decoration: none;
}

.recipients a:hover { background: var(--secondary); }
.recipients a[aria-current] { background: var(--card); box-shadow: 0 0 0 1px var(--border); }
.recipients small { display: block; color: var(--muted-foreground); }

.letter {
  display: grid;
  gap: 1.1rem;
  padding: clamp(1rem, 3vw, 2.25rem);
  border: 1px solid var(--border);
  border-radius: 3px;
  background: var(--card);
  box-shadow: 0 10px 24px -16px rgb(50 35 10 / 45%);
  font-size: 0.9375rem;
  overflow-wrap: anywhere;
}

.envelope {
  display: grid;
  grid-template-columns: max-content 1fr;
  gap: 0.15rem 1rem;
  margin: 0;
  padding-bottom: 1rem;
  border-bottom: 1px solid var(--border);
  font-size: 0.875rem;
}

.envelope dt { margin: 0; color: var(--muted-foreground); font-weight: normal; }
.envelope dd { margin: 0; }
.letter > p { margin: 0; }
.closing { white-space: pre-line; }

@media (max-width: 1000px) {
  .post { grid-template-columns: minmax(0, 1fr); gap: 1rem; }
  .recipients { max-height: 10rem; border: 1px solid var(--border); border-radius: var(--radius); }
}
