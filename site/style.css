@import "stet/look";

@palette { color: #1f6b52; gray: warm }

:root {
  --font-heading: "Iowan Old Style", "Palatino Linotype", Charter, Georgia, "Liberation Serif", serif;
  --paper: light-dark(#f6f3ec, #161513);
  --hue: light-dark(#5b665f, #a7b3ab);
  --on-hue: light-dark(#fff, #161513);
}

html, body { background: var(--paper) }
h1, h2, h3, p { margin: 0 }
h2, h3 { font-family: var(--font-heading) }

/* Each group has a color, which everything inside its units inherits. */
[data-hue="0"] { --hue: light-dark(#2268a8, #7db7ee) }
[data-hue="1"] { --hue: light-dark(#b94e14, #f5a06b) }
[data-hue="2"] { --hue: light-dark(#1b7a5a, #6fd1ac) }
[data-hue="3"] { --hue: light-dark(#8247b0, #c9a0ec) }
[data-hue="4"] { --hue: light-dark(#86690a, #e0c25c) }
[data-hue="5"] { --hue: light-dark(#b83a6b, #f093b8) }
[data-hue="6"] { --hue: light-dark(#0d7585, #68cddd) }
[data-hue="7"] { --hue: light-dark(#5c7318, #b4cf68) }

.page { max-width: 86rem; margin: auto; padding: 0 clamp(0.75rem, 3vw, 2rem) 3rem; overflow-wrap: anywhere }

.masthead { display: flex; flex-wrap: wrap; gap: 1rem; align-items: start; justify-content: space-between; padding: 1.75rem 0 1.25rem }
.masthead h1 { font-size: clamp(1.9rem, 5vw, 2.6rem); line-height: 1.1; letter-spacing: -0.015em }
.masthead hgroup p { margin-top: 0.4rem; font-size: 1rem }

.examples { display: flex; flex: 1 0 100%; min-width: 0; gap: 0.4rem; align-items: center; overflow-x: auto; padding: 3px 0; white-space: nowrap }
.examples > * { flex: none }
.examples .eyebrow { margin-right: 0.4rem }
.examples button { border-radius: 2rem; padding-inline: 0.8rem }
.examples [aria-pressed="true"] { background: var(--primary); border-color: var(--primary); color: var(--primary-foreground) }

.workbench { display: grid; gap: 1.5rem; align-items: start; grid-template-columns: minmax(0, 1fr) }
.results, .sheet { display: grid; gap: 1rem; grid-template-columns: minmax(0, 1fr) }
.sheet { padding: clamp(1rem, 2.5vw, 1.5rem); border: 1px solid var(--border); border-radius: 14px; background: var(--card) }
.results h2 { margin-top: -0.7rem; font-size: clamp(1.45rem, 3vw, 2rem); line-height: 1.15 }

.eyebrow { color: var(--primary-text); font: 600 0.72rem var(--font-sans); letter-spacing: 0.09em; text-transform: uppercase }

.dot {
  display: inline-grid;
  place-items: center;
  flex: none;
  min-width: 1.3rem;
  height: 1.3rem;
  padding: 0 0.25rem;
  border-radius: 1rem;
  background: var(--hue);
  color: var(--on-hue);
  font-size: 0.68rem;
  font-weight: 700;
  line-height: 1;
  transition: background-color 0.25s;
  print-color-adjust: exact;
}
.dot:empty { min-width: 0.8rem; height: 0.8rem }
