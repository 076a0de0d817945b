.cards { grid-template-columns: repeat(auto-fill, minmax(min(17rem, 100%), 1fr)); }
.pattern { padding: 0; overflow: hidden; }

.about {
  display: grid;
  grid-template-columns: minmax(0, 1fr) auto;
  gap: 0.3rem;
  align-items: center;
  padding: 0.8rem 1rem 1rem;
}

.about p { grid-column: 1 / -1; margin: 0; }
.about .row { margin-top: 0.35rem; }
