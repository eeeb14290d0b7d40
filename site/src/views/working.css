section { display: grid; gap: 0.125rem }
header { display: flex; flex-wrap: wrap; align-items: center; gap: 0.375rem }

h2, h3 {
  margin: 0 auto 0 0;
  color: var(--muted-foreground);
  font: 600 0.6875rem / 1.75rem var(--font-sans);
  letter-spacing: 0.09em;
  text-transform: uppercase;
}

small { color: var(--muted-foreground); font-size: 0.8125rem }

.line {
  display: grid;
  grid-template-columns: 5.25rem minmax(0, 1fr);
  align-items: baseline;
  width: 100%;
  padding: 0.25rem 0.5rem;
  border-radius: 6px;
  text-align: start;
}

.line:hover { background: #ffffff0a }
.line[aria-pressed="true"] { background: #ffffff14 }
.line[aria-pressed="true"] .before { color: var(--verdigris-light) }
.line[aria-pressed="true"] .after { color: var(--madder-light) }

.sum { font: 1.0625rem / 1.35 var(--font-heading) }
.phrase { display: inline-block }
.term { white-space: nowrap }
.own { padding: 0 0.3em; border: 1px solid; border-radius: 3px }

.equations { padding: 0.375rem 0.625rem 0.5rem; border: 1px solid #a9c1ff55; border-radius: var(--radius); background: #23469c2e; outline: none }
.equations .line { grid-template-columns: 1fr; padding-inline: 1.875rem; text-align: center; outline-offset: -2px }
.equations .line[aria-pressed="true"] { box-shadow: inset 0 0 0 1px var(--gold) }
.equations .sum { font-size: 1.25rem }

/* The buttons go below the heading together, if they don't all fit beside it. */
.solving { display: flex; gap: 0.25rem; min-width: 0 }
.solving button { flex-shrink: 1; min-width: 0; padding-inline: 0.375rem; white-space: normal; line-height: 1 }

/* A long list scrolls by itself, so that the notice and the Cancel buttons stay near. */
.lines { max-height: max(12rem, 100dvh - 27rem); overflow-y: auto; outline: none }
.seam-line, .own-line { margin-block: 0.125rem }
.equations .line, .canceling { scroll-margin-block: 0.5rem }
.marked { border-radius: 6px; background: #ffffff0a }

.ungathered { margin: 0; padding: 0.125rem 0.5rem 0.25rem; font: 1rem / 1.3 var(--font-heading); text-align: center }
.ungathered .before { color: var(--verdigris-light) }
.ungathered .after { color: var(--madder-light) }

h3 { margin-top: 0.25rem; border-top: 1px dashed #a9c1ff55 }
.own-line { position: relative; color: var(--lapis-light) }
.own-line .icon { position: absolute; inset: 0 0 0 auto; margin-block: auto }

.canceling { display: flex; align-items: center; justify-content: center; gap: 0.25rem; min-height: 2.25rem }
.canceling button { min-width: 0; padding-inline: 0.5rem }

@media (max-width: 22rem) {
  .solving button { font-size: 0.6875rem }
}

/* The look leaves the colors of a picked line to us, so they have to be the theme's own pair. */
@media (forced-colors: active) {
  .line[aria-pressed="true"] { background: Highlight; color: HighlightText; outline-color: HighlightText; outline-offset: -4px }
  .line[aria-pressed="true"] :is(small, .before, .after) { color: inherit }
  .equations .line[aria-pressed="true"] { box-shadow: none }
  .marked { outline: 2px dashed Highlight; outline-offset: -2px }
  .own-line .icon { background: Canvas }
}
