.inspector { display: flex; flex-wrap: wrap; align-items: start; gap: 0.5rem 0.75rem; padding: 2px }
.inspector > :global(svg) { width: 1.4rem; height: 1.4rem; color: var(--primary-text) }

.about { display: grid; flex: 1 1 14rem; overflow-wrap: anywhere }
.about span { color: var(--muted-foreground); font-size: 0.85rem }
