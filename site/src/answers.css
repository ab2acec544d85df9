fieldset { min-width: 0; margin: 0; padding: 0; border: 0 }

.measure { position: relative; display: grid; gap: 0.1rem; padding-top: 0.5rem }
.measure label { gap: 0.6rem }
.measure output { position: absolute; top: 0; right: 0; font: 600 1.6rem/1.2 var(--font-heading) }

.choices { display: grid; gap: 0.5rem }
.choices label, .dial label {
  display: flex;
  gap: 0.75rem;
  align-items: center;
  margin: 0;
  border: 1px solid var(--border);
  background: var(--card);
  cursor: pointer;
}
.choices label { min-height: 2.75rem; padding: 0.4rem 0.8rem; border-radius: var(--radius) }
.choices label:has(:checked) {
  border-color: var(--primary);
  background: color-mix(in srgb, var(--primary) 10%, var(--card));
}
.choices small { display: block; font-weight: 400 }
.choices svg { flex: none; width: 1.5rem; fill: none; stroke: var(--live-bark); stroke-width: 2.5; stroke-linecap: round }
.choices.tags { grid-template-columns: repeat(auto-fill, minmax(5.2rem, 1fr)) }

.heading { display: grid; grid-template-columns: minmax(0, 13rem) auto; gap: 1rem; align-items: center }
.dial { position: relative; display: block; aspect-ratio: 1; border-radius: 50%; background: var(--lawn) }
.dial label {
  position: absolute;
  justify-content: center;
  width: 22%;
  height: 22%;
  border-radius: 50%;
  font-size: 0.85rem;
  font-weight: 700;
  translate: -50% -50%;
}
.dial label:has(:checked) { background: var(--primary); color: var(--primary-foreground) }
.dial label:has(:focus-visible) { outline: 2px solid var(--ring); outline-offset: 2px }
.dial input { position: absolute; inset: 0; width: 100%; height: 100%; margin: 0; opacity: 0; cursor: pointer }

/* The branch as it's seen from above, with the trunk as a dot. */
.needle {
  position: absolute;
  inset: 25%;
  background: var(--live-bark);
  clip-path: polygon(50% 0, 56% 42%, 60% 50%, 57% 57%, 50% 60%, 43% 57%, 40% 50%, 44% 42%);
}
