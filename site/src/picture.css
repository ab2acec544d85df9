.picture {
  --bark: var(--live-bark);
  display: block;
  width: 100%;
  height: 100%;
  overflow: visible;
  stroke-linecap: round;
  stroke-linejoin: round;
  user-select: none;
}

.hills { fill: var(--hills) }
.grass { fill: var(--grass) }
.ring { fill: var(--lawn); stroke: var(--lawn-edge); stroke-width: 1.5; stroke-dasharray: 1 7 }
.mulch { fill: var(--mulch); opacity: 0.6 }
.bearing ellipse { fill: var(--label) }
.bearing text {
  fill: var(--label-text);
  font-size: 14px;
  font-weight: 700;
  text-anchor: middle;
  dominant-baseline: central;
}

@media screen and (max-width: 800px) {
  .bearing * { scale: 1.4 }
}

.wood { fill: var(--bark); transition: fill 0.3s }
.twigs { fill: none; stroke: var(--bark); stroke-width: 1.5 }
.buds { stroke: var(--bud); stroke-width: 3.6 }
.halo { fill: none; stroke: transparent; transition: stroke 0.3s }
.canker { fill: #2b1c16; stroke: #e0913c; stroke-width: 1.8 }
.wound { fill: #f3dfb4; stroke: var(--bark); stroke-width: 1 }
.split { fill: #fff3d6; stroke: #7a2e14; stroke-width: 1.4 }

.limb[data-health="dead"] { --bark: var(--dead) }
.limb.focus .halo { stroke: var(--glow) }
.limb.later { --bark: var(--later) }
.limb.marked { --bark: var(--cut) }
.limb.marked[data-health="dead"] { --bark: color-mix(in srgb, var(--cut) 45%, var(--dead)) }
.limb.marked .buds { stroke: var(--cut) }

/* A branch that's cut drops to the grass as it fades. */
.limb.gone { visibility: hidden; opacity: 0; translate: 0 110px }
@media (prefers-reduced-motion: no-preference) {
  .limb.gone { transition: translate 0.7s ease-in, opacity 0.7s ease-in, visibility 0.7s }
}

.leaves { fill: #6a9e45 }
.leaves.shaded { fill: #447a3a }
.leaves.young { fill: #93bd5c }
.petals { stroke: #fbd3dc }
.hearts { stroke: #dd6488 }
.apples { stroke: #cf3a2c }
.shine { stroke: #f4a18b }
