.starters { --gap: 0.4rem; padding: 2px }

strong { margin-inline-end: 0.3rem; font-family: var(--font-heading); font-size: 1rem }

button { border-radius: 1rem; background: var(--selected); color: var(--primary-text) }
button:hover { background: var(--accent) }
