.drawing { margin: 0 }
figcaption { margin-top: 0.5rem; color: var(--muted-foreground); font-size: 0.8rem }

/* The design stands on a sheet of dotted paper. */
.bench {
  padding: clamp(0.6rem, 2vw, 1.25rem);
  border-radius: 10px;
  background: radial-gradient(var(--border) 1px, transparent 1.3px) 0 0 / 14px 14px, var(--paper);
}

.figures { display: flex; flex-wrap: wrap; gap: 0.4rem; justify-content: center }
.figures.dots { gap: 0.3rem; align-items: center }
.unit .dots { max-width: 12rem; margin: auto; padding: 0.15rem 0 }
.bench > .figures:not(.dots) { gap: 0.75rem }

/* Repeats of one thing are beads on a string. */
.repeats.dots { gap: 0.3rem 0.55rem }
.repeats > .dot { position: relative }
.repeats > .dot + .dot::before { content: ""; position: absolute; right: 100%; width: 0.55rem; border-top: 2px solid var(--muted-foreground) }

.unit {
  display: grid;
  grid-template-rows: auto 1fr;
  gap: 0.35rem;
  flex: 1 1 auto;
  padding: 0.4rem 0.55rem 0.5rem;
  border: 1px solid color-mix(in srgb, var(--hue) 35%, var(--card));
  border-radius: 8px;
  background: var(--card);
  transition: background-color 0.25s, border-color 0.25s;
}
.unit[data-hue] { background: color-mix(in srgb, var(--hue) 12%, var(--card)) }

/* The independent units have the heavy outline, and stack what's in them. */
.bench > .figures > .unit { flex: 0 1 auto; border: 2px solid var(--hue); border-radius: 12px }
.bench > .figures:has(.unit .unit) { display: grid; grid-template-columns: repeat(auto-fit, minmax(8.5rem, 1fr)) }
/* Six of them look better as two rows of three than as five and one. */
.bench > .figures:has(.unit .unit):has(> :nth-child(6):last-child) { grid-template-columns: repeat(auto-fit, minmax(max(8.5rem, 30%), 1fr)) }
.bench > .figures > .unit > .unit-label { color: var(--foreground); font-size: 0.8rem; font-weight: 650 }

.unit-label { display: flex; flex-wrap: wrap; gap: 0.2rem 0.4rem; align-items: center; color: var(--muted-foreground); font-size: 0.72rem }
.unit-label > :first-child { margin-right: auto }

.tag { padding: 0.05rem 0.5rem; border-radius: 0.7rem; background: var(--hue); color: var(--on-hue); font-size: 0.7rem; font-weight: 600; print-color-adjust: exact }
.more { place-self: center; padding: 0.1rem 0.45rem; border: 1px dashed; border-radius: 1rem; color: var(--hue); font-size: 0.75rem; font-weight: 650; white-space: nowrap }
