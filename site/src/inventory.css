.branches { font-variant-numeric: tabular-nums }

.selected {
  display: grid;
  gap: 0.4rem;
  padding: 0.9rem 1rem;
  border: 1px solid var(--border);
  border-inline-start: 4px solid #f0c22f;
  border-radius: var(--radius);
  background: var(--card);
}
.selected p { font-size: 0.925rem }
