section { --gap: 0.6rem; min-width: 0; }
h3 { font-size: 1.1rem; }
h3, p { margin: 0; }
label { max-width: none; }
select { width: 100%; }
.products select { min-width: 8.5rem; }
.products select.target { min-width: 14rem; }
select.unanswered { border-color: var(--gorse); box-shadow: 0 0 0 1px var(--gorse); }
span, .ticks, .refunds { overflow-wrap: anywhere; }
.refunds small { display: block; }

.choices {
  display: grid;
  grid-template-columns: repeat(auto-fit, minmax(min(10rem, 45%), 1fr));
  gap: 0.6rem 0.9rem;
  align-items: end;
}
