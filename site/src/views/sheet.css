.sheet {
  position: relative;
  container-type: inline-size;
  aspect-ratio: 1000 / 840;
  border-radius: 4px;
  background: radial-gradient(120% 120% at 30% 20%, #f8f1df, #eadbb9);
  box-shadow: 0 18px 50px #0009, inset 0 0 60px #a9803a33;
  color: var(--sepia);
  user-select: none;
  touch-action: manipulation;
}

svg { display: block; width: 100%; height: 100% }

.leaf {
  position: absolute;
  display: grid;
  place-content: center;
  min-width: 1.25rem;
  min-height: 1.25rem;
  padding: 0;
  border-radius: 0;
  translate: -50% -50%;
  color: inherit;
  cursor: pointer;
}

.label {
  display: grid;
  font-family: var(--font-heading);
  font-weight: 600;
  line-height: 1.05;
  text-align: center;
  white-space: nowrap;
  pointer-events: none;
}
