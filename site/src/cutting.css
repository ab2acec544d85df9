.advice {
  display: grid;
  gap: 0.7rem;
  padding: 1.1rem 1.25rem;
  border: 1px solid var(--border);
  border-radius: calc(var(--radius) * 1.4);
  outline: none;
  background: var(--card);
}
.advice .row button { padding-inline: 0.75rem }
.advice .eyebrow { color: var(--cut) }
.advice dl { display: grid; grid-template-columns: auto 1fr; gap: 0.25rem 0.9rem; margin: 0; font-size: 0.9rem }
.advice dt { color: var(--muted-foreground); font-weight: 400 }
.advice dd { margin: 0 }

.checklist { display: grid; gap: 0.35rem; margin: 0; padding: 0; list-style: none }
.checklist li, .kept { display: flex; gap: 0.6rem; align-items: center; margin: 0 }
.checklist [aria-current] { font-weight: 700 }
.made .what { color: var(--muted-foreground); text-decoration: line-through }
.made .numeral { background: var(--muted-foreground) }
.share { margin-inline-start: auto; color: var(--muted-foreground); font-variant-numeric: tabular-nums }
