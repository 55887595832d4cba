header { display: flex; flex-wrap: wrap; align-items: center; justify-content: space-between; gap: 0.5rem }
h2 { margin: 0 }

.standing {
  /* It has room for most verdicts, so that the buttons below don't move as it changes. */
  flex: none;
  min-height: 5.75rem;
  max-height: 30dvh;
  padding: 0.6rem 0.9rem;
  border-inline-start: 4px solid var(--tone);
  border-radius: 10px;
  background: var(--tone-soft);
  color: var(--foreground);
  overflow-wrap: anywhere;
  overflow-y: auto;
}

.scroller {
  display: grid;
  flex: 1;
  grid-template-columns: minmax(0, 1fr);
  align-content: start;
  gap: 1.25rem;
  min-height: 0;
  margin-inline: -0.5rem;
  padding: 0.25rem 0.5rem 0.75rem;
  border-bottom: 1px solid var(--border);
  overflow-y: auto;
}

section { display: grid; grid-template-columns: minmax(0, 1fr); gap: 0.35rem; border-radius: 4px; outline-offset: 2px }
section p { margin: 0 }

h3 { margin: 0; color: var(--tone); font: 700 0.75rem var(--font-sans); letter-spacing: 0.06em; text-transform: uppercase }

ul { display: grid; gap: 0.35rem; margin: 0; padding: 0; list-style: none }
li { display: grid; grid-template-columns: minmax(0, 1fr) auto; align-items: center; column-gap: 0.5rem; margin: 0 }
li button { grid-area: 1 / 2 }
li .badge { justify-self: start; margin-block: 0.2rem }
.ends { font-size: 0.85rem; line-height: 1.3; overflow-wrap: anywhere }

footer { display: flex; flex-wrap: wrap; justify-content: end; gap: 0.5rem }
