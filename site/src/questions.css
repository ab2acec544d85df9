.topics { display: grid; grid-auto-flow: column; grid-auto-columns: 1fr; gap: 0.3rem; margin-top: -0.5rem }
.topics button {
  padding: 0.35rem 0;
  border-top: 4px solid var(--border);
  border-radius: 0;
  color: var(--muted-foreground);
  font-size: 0.8rem;
  text-align: start;
}
.topics .answered { border-color: var(--primary) }
.topics [aria-current] { background: none; color: var(--foreground); font-weight: 700 }

hgroup { display: grid; gap: 0.3rem }
.answer { display: grid; gap: 1.5rem; align-content: start }
form > .row button { min-width: 6rem }

/* The buttons stay in one place from question to question. */
@media (min-width: 801px) {
  hgroup { min-height: 5.4rem; align-content: start }
  .answer { min-height: 16.5rem }
}
