.book {
  display: grid;
  grid-template-columns: minmax(0, 1fr);
  gap: 1rem;
  padding: 1rem;
  border: 1px solid var(--border);
  border-radius: 12px;
  background: var(--background);
}

.named { display: grid; line-height: 1.3; overflow-wrap: anywhere }
.named strong { font-weight: 600 }
small { color: var(--muted-foreground); font-weight: 400 }

.kind { display: inline-flex; align-items: center; gap: 0.4rem; white-space: nowrap }
.kind :global(svg) { color: var(--primary-text) }

.targets { display: flex; flex-wrap: wrap; align-items: center; gap: 0.3rem; white-space: normal }
.target { max-width: 100%; border-radius: 1rem; font-weight: 400 }
.target :global(svg) { color: var(--muted-foreground) }
.target.absent { background: var(--destructive-soft); color: var(--destructive) }

.buttons { display: flex; justify-content: end }

.attention { margin: 0; padding: 0.25rem 1rem; border: 0; border-radius: 10px; background: var(--warning-soft) }
.attention summary { color: var(--warning) }
.attention ul { margin: 0 0 0.6rem; overflow-wrap: anywhere }

header { display: flex; flex-wrap: wrap; align-items: center; justify-content: space-between; gap: 0.5rem }
header h2.verdict { margin: 0 }
header small { font-size: 1rem; font-weight: 400 }
