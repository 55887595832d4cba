h3 {
  display: flex;
  align-items: center;
  gap: 0.4rem;
  margin: 0 0.5rem 0.2rem;
  color: var(--tone);
  font: 700 0.75rem var(--font-sans);
  letter-spacing: 0.06em;
  text-transform: uppercase;
}

.count { padding: 0.05rem 0.45rem; border-radius: 1rem; background: var(--tone-soft) }

ul { margin: 0; padding: 0; list-style: none }

ul :global(.finding) {
  display: flex;
  align-items: center;
  gap: 0.5rem;
  width: 100%;
  margin: 0;
  padding: 0.35rem 0.5rem;
  border-radius: 8px;
  text-align: start;
}

button.finding:hover, button.finding[aria-expanded="true"] { background: var(--tone-soft) }
button.finding[aria-expanded="true"] > :global(svg) { rotate: 180deg }

.wording { display: grid; flex: 1; min-width: 0; line-height: 1.3; overflow-wrap: anywhere }
.wording strong { font-weight: 600 }
.address { font-size: 0.8rem }
.wording small, .tally { color: var(--muted-foreground); font-size: 0.8rem }
.tally { white-space: nowrap }
