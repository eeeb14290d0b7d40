form { display: grid; gap: 0.5rem; max-width: none }

.line { display: grid; grid-template-columns: minmax(0, 1fr) auto auto; gap: 0.375rem }
.line > * { height: 2.625rem }
.line .icon { width: 2.875rem }

input { font: 600 1.25rem var(--font-heading) }
input::placeholder { font-size: 1rem; font-style: italic; font-weight: 400 }

.keypad { display: grid; grid-template-columns: repeat(7, 1fr); gap: 0.3125rem }

.keypad button {
  min-width: 0;
  height: 2.25rem;
  padding: 0;
  border-color: transparent;
  background: #ffffff0f;
  font: 600 1.125rem var(--font-heading);
  touch-action: manipulation;
}

.keypad button:hover { background: #ffffff1f }
.keypad .letter { color: var(--lapis-light); font-style: italic }

@media (pointer: coarse) {
  .keypad button { height: 2.75rem }
}
