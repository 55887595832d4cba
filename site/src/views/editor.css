form { display: grid; grid-template-columns: minmax(0, 1.15fr) minmax(0, 1fr); align-items: stretch; gap: 1rem 1.5rem; max-width: none }

.fields { display: grid; grid-template-columns: minmax(0, 1fr); align-content: start; gap: 0.9rem }

/* The form sets the height, so that the buttons don't move as the preview changes. */
aside { padding: 1rem; border-radius: 10px; background: var(--muted); contain: size; overflow-y: auto }

footer { grid-column: 1 / -1 }

@media (width < 46rem) {
  form { grid-template-columns: minmax(0, 1fr) }
  aside { height: 11rem }
}
