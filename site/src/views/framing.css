.framing { animation: close-round 1.2s 0.5s backwards }

.molding { fill: none; stroke: url(#gold-0); stroke-width: 3 }
.bead { fill: none; stroke: #e9c266; stroke-width: 4; stroke-dasharray: 0 9; stroke-linecap: round }
.gleam { animation: pass 2s 1s ease-in-out }

@keyframes close-round { from { opacity: 0 } }

@keyframes pass {
  from { transform: skewX(-20deg) }
  to { transform: translateX(2px) skewX(-20deg) }
}

@media (prefers-reduced-motion: reduce) {
  .gleam { animation: none }
}
