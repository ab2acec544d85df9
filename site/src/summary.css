.pictures { display: grid; grid-template-columns: repeat(2, minmax(0, 1fr)); gap: 1.5rem }
.pictures section { position: relative; height: clamp(22rem, 100dvh - 17rem, 36rem) }
.pictures h2, .segmented { position: absolute; top: 0.8rem; z-index: 1 }
.pictures h2 { left: 1.1rem }
.segmented { right: 0.8rem }

.notes { display: grid; grid-template-columns: 5fr 4fr 3fr; gap: 2.5rem; align-items: start; margin-top: 1.75rem }
.notes section, .later { display: grid; gap: 0.8rem; align-content: start }
.later { gap: 1.5rem }
ol, ul { display: grid; gap: 0.7rem; margin: 0; padding: 0; list-style: none }
ul:empty { display: none }
li { display: flex; gap: 0.7rem; margin: 0; break-inside: avoid }
li p { font-size: 0.925rem }

.bullet { flex: none; width: 0.8rem; height: 0.8rem; margin-top: 0.35rem; border: 0.4rem solid var(--later); border-radius: 50% }
.watch .bullet { border: 2px solid var(--muted-foreground) }
.balance { justify-items: start }

@media screen and (max-width: 800px) {
  .pictures, .notes { grid-template-columns: minmax(0, 1fr); gap: 1.5rem }
  .pictures section { height: 26rem }
}

@media print {
  .pictures section { height: 8.5cm }
  .notes { gap: 1.5rem; font-size: 0.85rem }
  li p { font-size: inherit }
  button, .segmented { display: none }
}
