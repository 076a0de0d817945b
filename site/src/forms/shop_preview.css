section { --gap: 0.6rem; min-width: 0; }
h3 { font-size: 1.1rem; }
h3, p, ul, li { margin: 0; }
.preview { gap: 0.25rem; }
.preview .struck { margin-top: 0.5rem; }
.cells { overflow-wrap: anywhere; }
