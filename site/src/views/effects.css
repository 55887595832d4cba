.effects { display: grid; align-content: start; gap: 1rem; margin-inline: -0.5rem }

.summary { margin: 0 0.5rem; font: 600 1.15rem/1.3 var(--font-heading) }

.affected { display: grid; margin: 0; padding: 0.3rem 0.5rem; overflow-wrap: anywhere }
.affected small { color: var(--muted-foreground); font-size: 0.85rem }
