svg { width: 100%; height: auto; overflow: visible; border-radius: 10px; background: var(--paper) }
circle { fill: var(--hue); opacity: 0.6 }
rect { fill: var(--hue) }
input { width: 100%; max-width: none }

@media (prefers-reduced-motion: no-preference) {
  circle, rect { transition: cy 0.35s, y 0.35s }
}

.stack { --gap: 0.6rem }
.dot { vertical-align: -0.1rem }
.tally + .tally { margin-top: 0.8rem }
.tally { display: grid; gap: 0.3rem }
.tally strong { font: 600 1.3rem var(--font-heading) }
.tally small, .caption { color: var(--muted-foreground) }

.runs { display: grid; grid-template-columns: repeat(40, 1fr); gap: 2px; print-color-adjust: exact }
.runs span { aspect-ratio: 1; border-radius: 2px; background: var(--accent) }
.runs .alarm { background: var(--destructive) }
.runs .shown { outline: 2px solid var(--foreground) }
