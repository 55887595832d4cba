.suggested { display: grid; grid-template-columns: minmax(0, 1fr); gap: 0.4rem; border-radius: 10px }
p { margin: 0 }

.suggestion {
  display: grid;
  justify-content: stretch;
  gap: 0.15rem;
  padding: 0.5rem 0.75rem;
  border: 1px solid var(--border);
  border-radius: 10px;
  line-height: 1.35;
  text-align: start;
  overflow-wrap: anywhere;
}

.suggestion:hover { background: var(--muted) }
.suggestion[aria-pressed="true"] { border-color: var(--primary-text); background: var(--selected) }

strong { font-weight: 600 }
.ends { font-size: 0.85rem }

/* The counts take two lines, which are kept for them so that nothing moves when they come. */
small { min-height: 2lh; color: var(--muted-foreground); font-size: 0.8rem; white-space: pre-line }
