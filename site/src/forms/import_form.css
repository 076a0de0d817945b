label > textarea.rows { min-height: 7rem; max-height: 14rem; }
.preview { gap: 0.25rem; }
.preview p { margin: 0; }

.import { min-width: 0; }

.totals {
  display: flex;
  flex: 1;
  flex-wrap: wrap;
  align-items: center;
  gap: 0.3rem;
  margin: 0;
  padding: 0;
  list-style: none;
}

.totals li { margin: 0; font-size: 0.875rem; }

@media (max-width: 40rem) {
  .totals { flex-basis: 100%; }
}
