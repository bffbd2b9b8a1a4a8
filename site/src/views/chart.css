.chart { display: flex; font-size: 12.5px }
.labels { flex: none }
.labels text { text-anchor: end }
svg { display: block; max-width: none }
text { fill: var(--side, var(--faded)); text-anchor: middle; dominant-baseline: central }
.labels .ours, .labels .theirs { font-weight: 700 }
.scale { font-size: 11px }

/* It scrolls from its right end, so that the newest days stay in sight when its width changes. */
.strip { position: relative; display: grid; flex: 1; min-width: 0; overflow-x: auto; scrollbar-width: thin; direction: rtl }
.strip > * { grid-area: 1 / 1; direction: ltr }
.days { justify-self: left }
.paper { width: 100% }
.band { fill: #dcebcf }
.ruling { fill: var(--rule) }

.blank { margin: 3.2rem 1rem 0 4.5rem; color: var(--faded); font-size: 0.95rem; font-style: italic }

.backing { fill: transparent }
.day:nth-of-type(even) .backing { fill: #2f2a2606 }
.day[data-sign="bunting"] .backing { fill: #e3ac2c30 }
.day[data-sign="cloud"] .backing { fill: #4b4c5c22 }
.day:hover .backing { fill: color-mix(in srgb, var(--ours) 13.3%, transparent) }
.today .backing { stroke: var(--faded); stroke-dasharray: 3 3; rx: 6px; scale: 0.94 0.995 }
.today .date, .unknown { font-weight: 700 }
.unknown { font-size: 16px }

/* Their line is the wider, so that both show where they run together. */
polyline { fill: none; stroke: var(--side); stroke-width: 1.8; stroke-linejoin: round; pointer-events: none }
polyline.theirs { stroke-width: 4; stroke-opacity: 0.55 }
.sketch polyline { stroke-dasharray: 4 3; opacity: 0.7 }
.point, .mark { fill: var(--side) }
.mark { scale: 0.85 }
.offense { fill: none; stroke: var(--theirs); stroke-width: 1.5 }

.mark.predictions { scale: 0.62 }
.hit { --side: #4a3505 }
.hit .seal { fill: var(--pale-gold) }
.miss { --side: #a79c8b }
.miss .seal { fill: none }

.verdict { font-size: 15px; font-weight: 700 }
.fits { --side: var(--right) }
.clashes { --side: var(--wrong) }

.prospect { opacity: 0.75 }
.prospect .date { font-style: italic }
.prospect .mark, .prospect .point { fill: var(--paper); stroke: var(--side); stroke-width: 1.5 }
