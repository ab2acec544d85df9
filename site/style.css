@import "stet/look";

@palette { color: #3d6b35; gray: warm }

:root {
  --radius: 10px;
  --font-size: 1rem;
  --font-heading: "Iowan Old Style", "Palatino Linotype", Palatino, Charter, Georgia, serif;
  --paper: #faf7ef;
  --cut: #c8431f;
  --later: #2f6296;
  --sky: #d5e6ee;
  --horizon: #f7f2e2;
  --live-bark: #5b4534;
  --hills: #cddcc6;
  --grass: #b4cc93;
  --lawn: #c3d7a4;
  --lawn-edge: #fff;
  --mulch: #8f7758;
  --label: #f3f1e4;
  --label-text: #46573a;
  --bud: #8a6d53;
  --dead: #9b9c9a;
  --glow: #ffe27abb;
}

@media screen and (prefers-color-scheme: dark) {
  :root {
    --paper: #171a16;
    --cut: #f4825c;
    --later: #8ab8e8;
    --sky: #18232e;
    --horizon: #2a3436;
    --live-bark: #b39a80;
    --hills: #27382f;
    --grass: #2f4630;
    --lawn: #375138;
    --lawn-edge: #6d8a69;
    --mulch: #33291f;
    --label: #4c6349;
    --label-text: #e2ebd8;
    --bud: #d4bfa6;
    --dead: #70757a;
    --glow: #ffe27a40;
  }
}

html, body { background: var(--paper) }
h1, h2, h3, p { margin: 0 }
h2 { font: 600 1.5rem/1.25 var(--font-heading) }
h3 { font: 600 1.15rem/1.3 var(--font-heading) }
h2:focus { outline: none }
.panel { display: grid; grid-template-columns: minmax(0, 1fr); gap: 1.1rem }
.panel button:not(.small, .icon, .plain, .link) { min-height: 2.75rem }
.eyebrow { font-size: 0.8rem; font-weight: 700; letter-spacing: 0.07em; text-transform: uppercase; color: var(--primary-text) }

/* The backdrop of every picture. A picture's ground runs past its edges, to fill this. */
.sky {
  position: relative;
  overflow: hidden;
  border-radius: calc(var(--radius) * 1.6);
  background: linear-gradient(var(--sky), var(--horizon) 75%);
  print-color-adjust: exact;
}

.app { max-width: 78rem; margin-inline: auto; padding-inline: clamp(0.75rem, 3vw, 2rem) }
.app > main { margin: 0; padding-inline: 0; max-width: none }
.masthead { display: flex; justify-content: space-between; align-items: center; gap: 0.5rem; padding-block: 0.75rem }
.masthead a {
  display: flex;
  gap: 0.5rem;
  align-items: center;
  color: var(--primary-text);
  font: 600 1.1rem var(--font-heading);
  text-decoration: none;
}

/* A cut's number, as it looks in the picture. */
.numeral {
  display: grid;
  flex: none;
  place-items: center;
  width: 1.6rem;
  height: 1.6rem;
  border-radius: 50%;
  background: var(--cut);
  color: var(--paper);
  font-size: 0.85rem;
  font-weight: 700;
  print-color-adjust: exact;
}

/* The picture stays in sight beside the words, or above them on a phone. */
.bench { display: grid; grid-template-columns: minmax(0, 1fr) 28rem; gap: 2rem; align-items: start }
.easel { position: sticky; top: 1rem; height: clamp(24rem, 100dvh - 9.5rem, 46rem) }

@media (max-width: 800px) {
  .bench { grid-template-columns: minmax(0, 1fr); gap: 1rem }
  .easel { top: 0; z-index: 2; height: 40dvh; background: var(--paper) }
  .bench .panel * { scroll-margin-top: calc(40dvh + 4rem) }
}

@media (max-width: 800px) and (max-height: 500px) {
  .easel { position: static; height: 90dvh }
}

@media print {
  :root { --paper: #fff }
  small { font-size: 0.75rem }
  .masthead button { display: none }
}
