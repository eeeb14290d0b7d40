.primer {
  display: grid;
  grid-template-columns: 9rem minmax(0, 1fr);
  align-items: center;
  gap: 1rem;
  margin: 0.75rem 0;
}

figcaption { margin: 0; color: var(--muted-foreground); font: 1rem / 1.3 var(--font-heading) }
figcaption strong { display: block; color: var(--foreground); font-size: 1.25rem }

svg { border-radius: 3px }
text { fill: var(--sepia); font: 600 22px var(--font-heading); text-anchor: middle }
.paper { fill: #f0e5ca }
.line { fill: none; stroke: var(--graphite); stroke-width: 1.2 }
.before, .after { stroke-width: 4; stroke-linecap: round }
.before { stroke: var(--verdigris) }
.after { stroke: var(--madder) }

.help { width: min(40rem, 100vw - 1.5rem); max-width: none }
header { display: flex; align-items: center; justify-content: space-between }
h2 { margin: 0; font-size: 1.625rem }
h3 { margin: 1rem 0 0.25rem; color: var(--gold); font-size: 1.125rem }
p { font: 1.0625rem / 1.35 var(--font-heading) }
i { color: var(--lapis-light); white-space: nowrap }
