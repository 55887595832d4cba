.subject {
  display: grid;
  gap: 0.15rem;
  padding: 0.75rem 1rem;
  border-radius: 10px;
  background: var(--secondary);
  overflow-wrap: anywhere;
}

.subject strong { color: var(--foreground) }
.subject span { display: flex; align-items: center; gap: 0.4rem; color: var(--destructive) }

.scroller { flex: 1; min-height: 0; margin-inline: -0.5rem; padding-inline: 0.5rem; overflow-y: auto }

footer { display: flex; justify-content: end; gap: 0.5rem }
