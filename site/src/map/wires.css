.wire { transition: opacity 0.25s }
:global(.has-lit) .wire:not(.lit) { opacity: 0.28 }

.wire { color: var(--primary-text) }
.wire.looped { color: var(--warning-mark) }
.wire.closed { color: var(--input) }
.line { fill: none; stroke: currentColor; stroke-width: 1.6 }
.tip { fill: currentColor }
.closed .line { stroke-dasharray: 3 5 }
.looped .line { stroke-width: 2.2 }

.loop-text {
  fill: var(--warning);
  stroke: var(--card);
  stroke-width: 4;
  paint-order: stroke;
  font-size: 11px;
  font-weight: 650;
  text-anchor: middle;
}

.lit .line { stroke-width: 3 }
.doomed .line { stroke-width: 3; stroke-dasharray: 6 4 }

/* While stepping, a loop isn't given away before the message runs into it. */
:global(.stepping) .wire:not(.lit) .loop-text { display: none }

.letter {
  fill: #fffdf6;
  stroke: #c8403a;
  stroke-width: 1.6;
  pointer-events: none;
}

@media (prefers-reduced-motion: no-preference) {
  .letter { animation: travel 2s ease-in-out infinite }
}

@keyframes travel {
  0% { translate: var(--from); opacity: 1 }
  65% { translate: var(--to); opacity: 1 }
  85%, 100% { translate: var(--to); opacity: 0 }
}
