.gauge { display: grid; gap: 0.4rem }

.bar {
  position: relative;
  height: 0.7rem;
  overflow: hidden;
  border-inline-end: 3px solid var(--foreground);
  border-radius: 1rem 0 0 1rem;
  background: var(--border);
  print-color-adjust: exact;
}
.bar span { position: absolute; inset-block: 0; transition: width 0.6s }
.used { background: var(--cut) }
.planned { background: repeating-linear-gradient(-55deg, var(--cut) 0 2px, transparent 2px 6px); opacity: 0.6 }

dl { display: flex; justify-content: space-between; gap: 0.5rem; margin: 0 }
dl div:nth-child(2) { text-align: center }
dl div:last-child { text-align: end }
dt { color: var(--muted-foreground); font-size: 0.8rem; font-weight: 400 }
dd { margin: 0; font-weight: 700; font-variant-numeric: tabular-nums }
