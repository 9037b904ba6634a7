@import "stet/look";

@palette { color: #1f6b52; gray: warm }

:root {
  --font-heading: "Iowan Old Style", "Palatino Linotype", Charter, Georgia, "Liberation Serif", serif;
  --paper: light-dark(#f6f3ec, #161513);
  --hue: light-dark(#5b665f, #a7b3ab);
  --on-hue: light-dark(#fff, #161513);
}

html, body { background: var(--paper) }
h1, h2, h3, p { margin: 0 }
h2, h3 { font-family: var(--font-heading) }

/* Each group has a color, which everything inside its units inherits. */
[data-hue="0"] { --hue: light-dark(#2268a8, #7db7ee) }
[data-hue="1"] { --hue: light-dark(#b94e14, #f5a06b) }
[data-hue="2"] { --hue: light-dark(#1b7a5a, #6fd1ac) }
[data-hue="3"] { --hue: light-dark(#8247b0, #c9a0ec) }
[data-hue="4"] { --hue: light-dark(#86690a, #e0c25c) }
[data-hue="5"] { --hue: light-dark(#b83a6b, #f093b8) }
[data-hue="6"] { --hue: light-dark(#0d7585, #68cddd) }
[data-hue="7"] { --hue: light-dark(#5c7318, #b4cf68) }

.page { max-width: 86rem; margin: auto; padding: 0 clamp(0.75rem, 3vw, 2rem) 3rem; overflow-wrap: anywhere }

.masthead { display: flex; flex-wrap: wrap; gap: 1rem; align-items: start; justify-content: space-between; padding: 1.75rem 0 1.25rem }
.masthead h1 { font-size: clamp(1.9rem, 5vw, 2.6rem); line-height: 1.1; letter-spacing: -0.015em }
.masthead hgroup p { margin-top: 0.4rem; font-size: 1rem }
.earlier-study { display: grid; grid-template-columns: minmax(0, 1fr) auto }
.earlier-study button { white-space: normal }

.examples { display: flex; flex: 1 0 100%; min-width: 0; gap: 0.4rem; align-items: center; overflow-x: auto; padding: 3px 0; white-space: nowrap }
.examples > * { flex: none }
.examples .eyebrow { margin-right: 0.4rem }
.examples button { border-radius: 2rem; padding-inline: 0.8rem }
.examples [aria-pressed="true"] { background: var(--primary); border-color: var(--primary); color: var(--primary-foreground) }

.workbench { display: grid; gap: 1.5rem; align-items: start; grid-template-columns: minmax(0, 1fr) }
.results, .sheet { display: grid; gap: 1rem; grid-template-columns: minmax(0, 1fr) }
.sheet { padding: clamp(1rem, 2.5vw, 1.5rem); border: 1px solid var(--border); border-radius: 14px; background: var(--card) }
.results h2 { margin-top: -0.7rem; font-size: clamp(1.45rem, 3vw, 2rem); line-height: 1.15 }

/* On a phone the results are below the questions, so this keeps their gist in view. */
.peek { position: sticky; bottom: 0.6rem; width: 100%; height: auto; margin-top: 0.6rem; padding: 0.7rem; box-shadow: 0 4px 16px #0004; white-space: normal }

/* On a wide screen the questions scroll by themselves, so the drawing stays beside them. */
@media screen and (min-width: 60rem) {
  .workbench { grid-template-columns: 26.5rem minmax(0, 1fr) }
  .asking { position: sticky; top: 1rem }
  .peek { display: none }
  .questions { max-height: calc(100dvh - 2rem); overflow-y: auto; scrollbar-width: thin }
}

.results h3 { font-size: 1.15rem }
.advice { border-top: 4px solid var(--primary) }
.referral { border-top-color: var(--warning-mark) }
.referral .eyebrow { color: var(--warning) }
.description { display: grid; gap: 0.7rem; margin: 0; padding: 1rem 1.25rem; border: 0; border-radius: 10px; background: var(--paper); color: var(--foreground); font: 1.08rem/1.5 var(--font-heading) }
.neighbors { display: block; margin: -0.5rem 0 -0.6rem }
.neighbors > div { display: grid; grid-template-columns: repeat(auto-fit, minmax(min(17rem, 100%), 1fr)); gap: 0.25rem 2rem; padding: 0.6rem 0; border-top: 1px solid var(--border) }
.neighbors dt { display: flex; gap: 0.6rem; align-items: baseline; color: var(--foreground) }
.neighbors .badge { flex: 0 0 5.8rem; justify-content: center }
.neighbors dd { margin: 0; color: var(--muted-foreground) }
.halves { display: grid; grid-template-columns: repeat(auto-fit, minmax(min(17rem, 100%), 1fr)); gap: 1rem 2rem }
.points { margin: 0.4rem 0 0; padding-left: 1.1rem; line-height: 1.5 }
.points li + li { margin-top: 0.4rem }
.reasons li::marker { color: var(--success-mark) }
.cautions li::marker { color: var(--warning-mark) }

.panel { display: grid; gap: 0.8rem; grid-template-columns: minmax(0, 1fr); padding: 0 }
.blank-table, .tested-values { margin: 0; border: 1px solid var(--border); border-radius: 8px }
.blank-table td, .tested-values td { height: auto; padding-block: 0.3rem }
.blank-table td.to-fill { border-left: 1px solid var(--border); background: var(--warning-soft) }

.your-data:focus, .step:focus { outline: none }
.unfinished h2 { font-size: 1.4rem }
.blank-bench { padding: 5rem 1rem; border: 2px dashed var(--border); border-radius: 10px; color: var(--muted-foreground); text-align: center }

/* The questions are spread over several files, which share these rules. */
.questions { border: 1px solid var(--border); border-radius: 14px; background: var(--card) }
.step { display: grid; grid-template-columns: minmax(0, 1fr); gap: 0.75rem; padding: 1.1rem 1.1rem 1.25rem }
.step + .step { border-top: 1px solid var(--border) }
.step h2 { display: flex; gap: 0.6rem; align-items: center; font-size: 1.25rem }
.step-number { display: grid; flex: none; place-items: center; width: 1.6rem; height: 1.6rem; border-radius: 50%; background: var(--selected); color: var(--primary-text); font: 700 0.8rem var(--font-sans) }
.is-open .step-number, .request { background: var(--warning-soft); color: var(--warning) }
.request { padding: 0.55rem 0.75rem; border-radius: 8px; font-weight: 550 }
.hint { color: var(--muted-foreground); font-size: 0.82rem }

.step fieldset { min-width: 0; margin: 0; padding: 0; border: 0 }
.step legend { margin-bottom: 0.45rem; padding: 0; font-size: 0.875rem; font-weight: 550 }
.choices { display: grid; gap: 0.35rem }
.choices.two { grid-template-columns: repeat(2, minmax(0, 1fr)) }
.choice { display: flex; gap: 0.5rem; align-items: start; width: auto; margin: 0; padding: 0.45rem 0.55rem; border: 1px solid var(--border); border-radius: 8px; cursor: pointer; line-height: 1.3 }
.choice:hover { border-color: var(--input) }
.choice:has(:checked) { border-color: var(--ring); background: var(--selected) }
.choice input { flex: none; margin: 0.1rem 0 0 }
.choice small { display: block; color: var(--muted-foreground); font-size: 0.75rem }
.outside { display: flex; flex-flow: row wrap; gap: 0.5rem; align-items: center }
.add { justify-self: start; color: var(--primary-text) }

.treatment { display: grid; grid-template-columns: minmax(0, 1fr); gap: 0.55rem; padding-left: 0.65rem; border-left: 3px solid var(--ring) }
.treatment select { width: 100% }
.treatment > .line > input { font-weight: 650 }

.line { display: flex; gap: 0.3rem; align-items: center }
.line > input { flex: 1; min-width: 0 }
.line > .total { flex: 0 0 4.8rem }
.line > button { flex: none }

.levels { display: grid; grid-template-columns: minmax(0, 1fr); gap: 0.7rem; margin: 0; padding: 0; list-style: none }
.levels > li { margin-block: 0; padding-left: 0.55rem; border-left: 3px solid var(--border) }
.levels > li:first-child { border-color: var(--ring) }
.fine { display: flex; flex-wrap: wrap; gap: 0.25rem 0.75rem; align-items: center; margin-top: 0.25rem }
.fine label { display: flex; gap: 0.35rem; align-items: center; color: var(--muted-foreground); font-size: 0.78rem; font-weight: 400 }
.fine label:first-child input { width: 6.5rem; min-height: 0; height: 1.5rem; padding: 0 0.15rem; border-width: 0 0 1px; border-style: dashed; border-radius: 0; background: none; box-shadow: none; font-size: inherit }
.fine input[type="checkbox"] { margin-block: 0 }
.fine .spread { display: grid; flex-basis: 100%; color: var(--foreground) }

.eyebrow { color: var(--primary-text); font: 600 0.72rem var(--font-sans); letter-spacing: 0.09em; text-transform: uppercase }

.dot {
  display: inline-grid;
  place-items: center;
  flex: none;
  min-width: 1.3rem;
  height: 1.3rem;
  padding: 0 0.25rem;
  border-radius: 1rem;
  background: var(--hue);
  color: var(--on-hue);
  font-size: 0.68rem;
  font-weight: 700;
  line-height: 1;
  transition: background-color 0.25s;
  print-color-adjust: exact;
}
.dot:empty { min-width: 0.8rem; height: 0.8rem }

/* A printout is a report to take to a supervisor or a statistician. */
@media print {
  /* A table grows by a header on each sheet of paper, and a grid around it makes no room for those. */
  .workbench, .results, .sheet, .panel { display: block }
  :is(.results, .sheet, .panel) > :not(:last-child) { margin-bottom: 1rem }

  /* A long list ends in an empty row, which could get a sheet and a header to itself. */
  tbody > :last-child { break-before: avoid }

  .asking, .actions, .examples, .experiment, .loader, .no-data, .results button { display: none }
  .sheet { break-inside: avoid }
}
