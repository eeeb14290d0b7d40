.sheet {
  position: relative;
  container-type: inline-size;
  isolation: isolate;
  aspect-ratio: 1000 / 840;
  border-radius: 4px;
  background: radial-gradient(120% 120% at 30% 20%, #f8f1df, #eadbb9);
  box-shadow: 0 18px 50px #0009, inset 0 0 60px #a9803a33;
  color: var(--sepia);
  overflow: clip;
  overflow-clip-margin: 1px;
  user-select: none;
  touch-action: manipulation;
}

svg { position: relative; display: block; width: 100%; height: 100% }

.leaf {
  position: absolute;
  display: grid;
  place-content: center;
  min-width: 1.25rem;
  min-height: 1.25rem;
  padding: 0;
  border-radius: 0;
  translate: -50% -50%;
  color: inherit;
  cursor: pointer;
}

.label {
  display: grid;
  font-family: var(--font-heading);
  font-weight: 600;
  line-height: 1.05;
  text-align: center;
  white-space: nowrap;
  pointer-events: none;
}

/* A speck of a leaf has a button that's large enough to press. On all but the largest sheets that
   could cover another leaf's middle, so there only the part within its reach takes the pointer. */
.reach { position: absolute; pointer-events: auto }

@container (max-width: 60rem) {
  .leaf { pointer-events: none }
}

.leaf:hover { background: #23469c12 }
.leaf.lettered { background: #5b8cff2e; color: var(--lapis) }
.leaf:is(.lettered, .pencil, .doubtful, .clashing) .label { font-style: italic }
.leaf:is(.pencil, .doubtful) .label { color: #6c655a; font-weight: 400 }
.leaf.doubtful .label { text-decoration: underline dotted 0.08em; text-underline-offset: 0.15em }
.leaf.clashing .label { color: var(--vermilion); text-decoration: underline wavy 0.05em; text-underline-offset: 0.15em }
.leaf.drafting .label { color: var(--graphite); font-weight: 400; text-decoration: none }

.leaf[aria-current], .leaf:focus-visible { outline: 3px solid var(--lapis); outline-offset: -3px }
.leaf[aria-current]:not(.settled) { background: #ffffff8c }
.leaf:focus-visible:not([aria-current]) { outline-style: dotted }

/* These lie above every leaf's layer. */
.bars { position: absolute; inset: 0; z-index: 100; pointer-events: none }
.before { fill: var(--verdigris) }
.after { fill: var(--madder) }

/* When the last leaf is on, the paper gives way to the velvet that the panel is shown on. */
.sheet::before {
  content: "";
  position: absolute;
  inset: -1px;
  border-radius: inherit;
  background: var(--velvet);
  opacity: 0;
  transition: opacity 1.2s;
}

.sheet.finished { --seam-color: var(--bole); --seam-width: 1.8 }
.sheet.finished::before { opacity: 1 }
.leaf:disabled { background: none; color: inherit; opacity: 1; cursor: default }

/* The look would leave a picked leaf our own colors, which need the paper behind them. */
@media (forced-colors: active) {
  .leaf[aria-current] { forced-color-adjust: auto; outline-color: Highlight }
  .leaf[aria-current]:not(.settled) { background: Highlight }
  .leaf[aria-current] .label { background: Canvas }
  .leaf.settled { background: none }
}
