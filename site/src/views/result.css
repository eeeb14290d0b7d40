.result {
  display: grid;
  gap: 0.875rem;
  padding: 1.75rem 1.5rem;
  border: 3px double #e9c26673;
  font-family: var(--font-heading);
  font-size: 1.0625rem;
  line-height: 1.35;
  text-align: center;
  animation: arrive 0.8s ease-out;
}

h2, p { margin: 0 }
h2 { outline: none; color: var(--gold); font-size: 0.9375rem; letter-spacing: 0.18em; text-transform: uppercase }

.measure {
  background: linear-gradient(160deg, #c8932c, #fbe9a8 50%, #d3a23a) text;
  color: transparent;
  font-size: 3.25rem;
  font-weight: 600;
  line-height: 1.1;
}

.story { padding-top: 0.875rem; border-top: 1px solid #ffffff1f; color: var(--muted-foreground); font-style: italic }
.row { justify-content: center; margin-top: 0.5rem; font-family: var(--font-sans) }

@keyframes arrive { from { opacity: 0 } }
