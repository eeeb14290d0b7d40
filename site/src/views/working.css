section { display: grid; gap: 0.125rem }
header { display: flex; flex-wrap: wrap; align-items: center; gap: 0.375rem }

h2 {
  margin-right: auto;
  color: var(--muted-foreground);
  font: 600 0.6875rem / 1.75rem var(--font-sans);
  letter-spacing: 0.09em;
  text-transform: uppercase;
}

small { color: var(--muted-foreground); font-size: 0.8125rem }

.line {
  display: grid;
  grid-template-columns: 5.25rem minmax(0, 1fr);
  align-items: baseline;
  width: 100%;
  padding: 0.25rem 0.5rem;
  border-radius: 6px;
  text-align: start;
}

.line:hover { background: #ffffff0a }
.line[aria-pressed="true"] { background: #ffffff14 }
.line[aria-pressed="true"] .before { color: var(--verdigris-light) }
.line[aria-pressed="true"] .after { color: var(--madder-light) }

.sum { font: 1.0625rem / 1.35 var(--font-heading) }
.term { white-space: nowrap }
.own { padding: 0 0.3em; border: 1px solid; border-radius: 3px }

.equations { padding: 0.375rem 0.625rem 0.5rem; border: 1px solid #a9c1ff55; border-radius: var(--radius); background: #23469c2e }
.equations .line { grid-template-columns: 1fr; text-align: center }
.equations .sum { font-size: 1.25rem }
.ungathered { margin: 0; font: 1rem / 1.3 var(--font-heading); text-align: center }
.ungathered .before { color: var(--verdigris-light) }
.ungathered .after { color: var(--madder-light) }
