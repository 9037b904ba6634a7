.ladder { display: flex; flex-wrap: wrap; gap: 0.4rem 1.5rem; margin: 0; padding: 0; list-style: none }
.ladder li { position: relative; display: grid; margin: 0; padding: 0.35rem 0.75rem; border: 1px solid var(--border); border-radius: 8px; line-height: 1.3 }
.ladder li:first-child { border-color: var(--primary); background: var(--primary) }
.ladder li:first-child > * { color: var(--primary-foreground) }
.ladder li:not(:last-child)::after { content: "›"; position: absolute; left: 100%; align-self: center; width: 1.5rem; color: var(--muted-foreground); font-size: 1.3rem; text-align: center }

.sizes { display: flex; flex-wrap: wrap; gap: 0.5rem 1.5rem; align-items: center; padding-top: 1rem; border-top: 1px solid var(--border) }
h3 { display: grid; flex: 0 0 13rem; font-size: 1.15rem }
h3 small { color: var(--muted-foreground); font: 0.8rem var(--font-sans) }
dl { display: flex; flex: 1 1 16rem; flex-wrap: wrap; gap: 0.6rem 2rem; margin: 0 }
dl > div { display: block }
dt { display: flex; gap: 0.4rem; align-items: center; color: var(--foreground) }
dd { margin: 0; color: var(--hue); font: 600 1.5rem var(--font-heading) }
.with-data { color: var(--foreground); font: 0.9rem var(--font-sans) }

@media (max-width: 30rem) {
  .ladder { column-gap: 0.9rem }
  .ladder li { flex: 1 1 5rem; align-content: start; padding-inline: 0.5rem }
  .ladder li:not(:last-child)::after { width: 0.9rem }
}
