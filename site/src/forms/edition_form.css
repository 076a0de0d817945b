fieldset { display: grid; gap: 0.4rem; }
.piece { align-items: center; gap: 0.25rem 0.9rem; min-height: 2.25rem; }
.piece select { width: 100%; }
.sizes { margin: 0 0 0.4rem 1.6rem; }
