.stop { transition: opacity 0.25s }
:global(.has-lit) .stop:not(.lit) { opacity: 0.28 }

.stop { color: var(--tone); cursor: pointer; outline: none }
.stop:is(.passing, .missed) { --tone-soft: var(--card) }

.face { fill: var(--tone-soft); stroke: color-mix(in srgb, var(--tone) 60%, transparent); stroke-width: 1.3 }
:is(.missed, .absent) .face { stroke-dasharray: 4 3 }
.stop:is(:hover, :focus-visible, [aria-pressed="true"]) .face { stroke: var(--tone); stroke-width: 2.6 }

.name { fill: var(--foreground); font-size: calc(15px * var(--scale)); font-weight: 650 }
.missed .name { fill: var(--muted-foreground) }
.domain { fill: var(--muted-foreground); font-size: calc(11.5px * var(--scale)) }

.fate-badge { fill: var(--tone) }
.fate-badge-text { fill: var(--card); font-size: 10.5px; font-weight: 650; text-anchor: middle }
.passing .fate-badge { fill: var(--muted-foreground) }

/* While stepping, an address doesn't give away its ending before the message gets there. */
:global(.stepping) .stop:not(.lit) { --tone: var(--muted-foreground); --tone-soft: var(--card); opacity: 0.45 }
:global(.stepping) .stop:not(.lit) :is(.fate-badge, .fate-badge-text) { display: none }
