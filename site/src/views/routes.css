.routes { display: grid; justify-items: start; gap: 0.25rem; padding: 0.4rem 0 0.5rem 0.5rem }

.route { width: 100%; margin: 0; padding: 0.35rem 0.5rem; border-radius: 8px; font-size: 0.85rem }

figcaption { margin: 0; color: var(--muted-foreground); font-size: 0.75rem; font-weight: 600 }

ol { margin: 0; padding: 0; list-style: none }

/* The hops are stops on a line. */
li {
  position: relative;
  display: flex;
  align-items: center;
  min-height: 1.75rem;
  margin: 0;
  padding-inline-start: 1.1rem;
}

li::before, li::after { content: ""; position: absolute; background: var(--tone) }
li::before { inset: 0 auto 0 3px; width: 2px; opacity: 0.35 }
li:first-child::before { top: 50% }
li:last-child::before { bottom: 50% }
li::after { left: 0; width: 8px; height: 8px; border-radius: 50% }

.step { flex: 1; min-width: 0; line-height: 1.25; overflow-wrap: anywhere }
.step small { color: var(--muted-foreground); font-size: inherit }

.route:hover { background: var(--muted) }
