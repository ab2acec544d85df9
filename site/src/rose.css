svg { width: 100%; max-width: 14rem }
circle { fill: var(--card); stroke: var(--border) }
.before { fill: var(--cut); opacity: 0.35 }
.after { fill: #447a3a; stroke: #447a3a; stroke-width: 0.5 }
text { fill: var(--muted-foreground); font-size: 11px; text-anchor: middle; dominant-baseline: central }
