text { text-anchor: middle; dominant-baseline: central; font-size: 14px; font-weight: 700 }

.string { stroke: var(--label-text); stroke-width: 0.8; opacity: 0.6 }
.tag rect { fill: var(--label); stroke: var(--label-text); stroke-width: 0.8 }
.tag text { fill: var(--label-text) }
.tag.focus rect { fill: #ffd84d }
.tag.focus text { fill: #3b2f05 }

.rub { pointer-events: none }
.rub .link { stroke: #b9770e; stroke-width: 2.5; stroke-dasharray: 0.1 5 }
.rub .spark { fill: #ffc93c; stroke: #8a5708; stroke-width: 1.2 }

.cutting-line { pointer-events: none; stroke: var(--cut) }
.cutting-line .pointer { stroke-width: 1.2 }
.cutting-line .blade { stroke-width: 3 }
.cutting-line .edge { stroke: var(--paper); stroke-width: 6.5 }
.cut-mark circle { fill: var(--cut); stroke: var(--paper); stroke-width: 2 }
.cut-mark text { fill: var(--paper); font-size: 15px }

@media screen and (max-width: 800px) {
  .ticket { scale: 1.5 }
}
