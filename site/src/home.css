.home { display: grid; gap: 3rem; padding-block: 1.5rem 3rem }

.welcome { display: grid; grid-template-columns: 1fr 1fr; gap: 3.5rem; align-items: center }
.words { display: grid; gap: 1.5rem }
h1 { font-size: clamp(2.1rem, 4.6vw, 3.6rem); line-height: 1.05; font-weight: 600 }
.lead { font-size: 1.2rem; line-height: 1.55; color: var(--muted-foreground) }
.words :global(button) { min-height: 3rem; padding-inline: 1.3rem; font-size: 1.05rem }

.promises {
  display: grid;
  grid-template-columns: repeat(3, 1fr);
  gap: 1.25rem;
  margin-top: 1rem;
  padding: 1.5rem 0 0;
  border-top: 1px solid var(--border);
  list-style: none;
  color: var(--muted-foreground);
}
.promises li { margin: 0 }
.promises strong { display: block; font: 600 1.2rem/1.6 var(--font-heading); color: var(--foreground) }

.orchard { display: grid; gap: 1rem; outline: none }
.orchard ul {
  display: grid;
  grid-template-columns: repeat(auto-fill, minmax(10rem, 14rem));
  gap: 1.5rem;
  padding: 0;
  list-style: none;
}
.orchard li { position: relative; margin: 0 }
.caption { display: flex; justify-content: space-between; padding-top: 0.5rem; overflow-wrap: anywhere }
.caption small { display: block }
.caption a { font-weight: 600; color: inherit; text-decoration: none }
.caption a::after { content: ""; position: absolute; inset: 0 }
.caption a:hover { text-decoration: underline }
.caption button { position: relative }

@media (max-width: 800px) {
  .welcome, .promises { grid-template-columns: 1fr; gap: 1rem }
  .welcome .sky { order: -1; height: 16rem }
  .orchard ul { grid-template-columns: 1fr 1fr; gap: 1rem }
}
