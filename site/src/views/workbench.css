.workbench {
  --easel-width: calc((100dvh - 6rem) * 1000 / 840);
  display: grid;
  grid-template: "easel title" auto "easel desk" 1fr / minmax(0, max(var(--easel-width), 22rem)) 22.5rem;
  justify-content: center;
  gap: 0.75rem 2.25rem;
  padding: 0.25rem 1.5rem 1.5rem;
}

hgroup { grid-area: title }
h1 { font-size: 1.875rem; line-height: 1.15; outline: none }
hgroup p { display: flex; justify-content: space-between; gap: 1rem; color: var(--muted-foreground) }
.tally { color: var(--gold); white-space: nowrap }

.easel { grid-area: easel; position: sticky; top: 1rem; align-self: start }
.desk { grid-area: desk; display: grid; gap: 0.75rem; align-content: start; min-width: 0 }

/* It has room for three lines, so that the keypad stays put as the words change. */
.notice {
  display: grid;
  align-items: center;
  min-height: 5.25rem;
  margin: 0;
  padding: 0.5rem 0.875rem;
  border-left: 3px solid #ffffff40;
  background: #ffffff0a;
  font: 1.0625rem / 1.3 var(--font-heading);
}

.notice[data-tone="good"] { border-color: var(--gold); color: #f6e3b0 }
.notice[data-tone="bad"] { border-color: #f0765e; color: #ffb9aa }

@media (max-width: 52rem) and (orientation: portrait), (max-width: 38rem) {
  .workbench {
    grid-template: "title" "easel" "desk" / minmax(0, max(55dvh, 24rem));
    gap: 0.625rem;
    padding: 0 0.5rem 1.5rem;
  }

  h1 { font-size: 1.375rem }
  .easel { position: static }
  .notice { min-height: 4.5rem; font-size: 0.9375rem; line-height: 1.2 }
}
