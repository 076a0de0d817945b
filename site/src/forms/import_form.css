label > textarea.rows { min-height: 7rem; max-height: 14rem; }
.preview { gap: 0.25rem; }
.preview p { margin: 0; }

.import { min-width: 0; }
