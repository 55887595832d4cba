.picture {
  position: relative;
  display: grid;
  flex: 1;
  min-height: 0;
  background: radial-gradient(var(--border) 1px, transparent 1.2px) 0 0 / 18px 18px;
}

@media (width < 60rem) {
  .picture { flex: none; height: max(16rem, 55vw) }
}

/* The zoom buttons go on the side where the map has only its one first box. */
.picture.forward :global(:has(> button[aria-label="Zoom in"])) { inset-inline: 0.5rem auto }

.picture .empty { margin: auto }

.map { font-family: var(--font-sans); user-select: none }

.wire, .stop { transition: opacity 0.25s }
.has-lit :is(.wire, .stop):not(.lit) { opacity: 0.28 }

.wire { color: var(--primary-text) }
.wire.looped { color: var(--warning-mark) }
.wire.closed { color: var(--input) }
.line { fill: none; stroke: currentColor; stroke-width: 1.6 }
.tip { fill: currentColor }
.closed .line { stroke-dasharray: 3 5 }
.looped .line { stroke-width: 2.2 }

.loop-text {
  fill: var(--warning);
  stroke: var(--card);
  stroke-width: 4;
  paint-order: stroke;
  font-size: 11px;
  font-weight: 650;
  text-anchor: middle;
}

.lit .line { stroke-width: 3 }

/* Only a handle takes the pointer, so while the links are hovered, it's on the pointed one. */
.links, .links:hover .gives-way .handle { pointer-events: none }
.handle { pointer-events: auto; cursor: pointer }

.cutter { opacity: 0 }
.cutter circle { fill: var(--card); stroke: currentColor; stroke-width: 1.5 }
.reach { fill: none; stroke: transparent; stroke-width: 13 }
svg.map :is(g.doomed, .links:hover .pointed) { color: var(--destructive); opacity: 1 }
.doomed .line { stroke-width: 3; stroke-dasharray: 6 4 }

.stop { color: var(--tone); cursor: pointer; outline: none }
.stop:is(.passing, .missed) { --tone-soft: var(--card) }

.face { fill: var(--tone-soft); stroke: color-mix(in srgb, var(--tone) 60%, transparent); stroke-width: 1.3 }
:is(.missed, .absent) .face { stroke-dasharray: 4 3 }
.stop:is(:hover, :focus-visible, [aria-pressed="true"]) .face { stroke: var(--tone); stroke-width: 2.6 }

.name { fill: var(--foreground); font-size: calc(15px * var(--scale)); font-weight: 650 }
.missed .name { fill: var(--muted-foreground) }
.domain { fill: var(--muted-foreground); font-size: calc(11.5px * var(--scale)) }

.tag { fill: var(--tone) }
.tag-text { fill: var(--card); font-size: 10.5px; font-weight: 650; text-anchor: middle }
.passing .tag { fill: var(--muted-foreground) }

/* While stepping, an address doesn't give away its ending before the message gets there. */
.stepping .stop:not(.lit) { --tone: var(--muted-foreground); --tone-soft: var(--card); opacity: 0.45 }
.stepping .stop:not(.lit) :is(.tag, .tag-text), .stepping .wire:not(.lit) .loop-text { display: none }

.letter {
  fill: #fffdf6;
  stroke: #c8403a;
  stroke-width: 1.6;
  pointer-events: none;
}

@media (prefers-reduced-motion: no-preference) {
  .letter { animation: travel 2s ease-in-out infinite }
}

@keyframes travel {
  0% { translate: var(--from); opacity: 1 }
  65% { translate: var(--to); opacity: 1 }
  85%, 100% { translate: var(--to); opacity: 0 }
}
