.workspace { display: grid; grid-template-columns: minmax(0, 1fr); gap: 1rem; padding-bottom: 1.5rem }
.workspace > header { display: flex; flex-wrap: wrap; gap: 0.25rem 2rem; align-items: end }

.name {
  flex: 1 1 14rem;
  width: auto;
  margin-inline-start: -0.5rem;
  padding-inline: 0.5rem;
  border-color: transparent;
  background: none;
  box-shadow: none;
  font: 600 1.7rem var(--font-heading);
}
.name:hover { border-color: var(--border) }

.workspace :global([role="tab"]) { padding-inline: 1.25rem; font-size: 1.05rem }

.unsaved { display: flex; flex-wrap: wrap; gap: 0 0.75rem; margin-bottom: 1rem }

@media print {
  .workspace :global([role="tablist"]) { display: none }
}
