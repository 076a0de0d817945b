.banner {
  display: flex;
  flex-wrap: wrap;
  align-items: center;
  justify-content: space-between;
  gap: 0.5rem 1rem;
  padding-block: 0.5rem;
}

.banner:not(.danger) { border: 1px dashed var(--input); background: none; }
.banner p { margin: 0; }

@media print { .banner { display: none; } }
