.paints { position: absolute; width: 0; height: 0 }

.seams {
  fill: none;
  stroke: var(--seam-color, var(--graphite));
  stroke-width: var(--seam-width, 2.4);
  stroke-linecap: round;
  transition: stroke 1s;
}

.seams.faint { opacity: 0.35; stroke-width: 1.4 }

.gold {
  transform-box: fill-box;
  transform-origin: center;
  animation: var(--laying, lay) 0.55s cubic-bezier(0.2, 0.7, 0.3, 1);
}

.creases { mix-blend-mode: soft-light; opacity: 0.55 }

@keyframes lay {
  from { opacity: 0; transform: scale(1.16) rotate(-4deg) }
}

@media (prefers-reduced-motion: reduce) {
  .gold { animation: none }
}
