.result-plot { display: grid; gap: 0.7rem; margin: 0; padding: 1.25rem 1.25rem 1rem; border-radius: 10px; background: var(--paper); print-color-adjust: exact }
figcaption { margin: 0; color: var(--muted-foreground); font-size: 0.8rem }

.frame { display: grid; grid-template-columns: auto minmax(0, 1fr); gap: 0.7rem 0.5rem; font-size: 0.8rem }
.ticks { display: flex; flex-direction: column; justify-content: space-between; color: var(--muted-foreground); line-height: 0; text-align: right; white-space: nowrap }
.names { display: grid; grid-auto-flow: column; grid-auto-columns: minmax(0, 1fr); grid-column: 2; text-align: center }
.names span, .bars strong { color: var(--hue); font-weight: 650 }

/* The picture is stretched to fit, and its dots and lines aren't. */
svg { width: 100%; height: 16rem; overflow: visible }
path { fill: none; stroke: var(--hue); stroke-linecap: round; vector-effect: non-scaling-stroke }
.rule { stroke: var(--border) }
.joins { opacity: 0.55 }
.faint { stroke-width: 6px; opacity: 0.3 }
.bold { stroke-width: 11px }

.bars { display: grid; grid-template-columns: 5rem minmax(0, 1fr); gap: 0.3rem 0.5rem; align-items: center; font-size: 0.9rem }
.bars strong { grid-column: 1 / -1 }
.bar { height: 1.2rem; border-radius: 3px; background: var(--hue) }
.no { opacity: 0.35 }
