.picture {
  position: relative;
  display: grid;
  flex: 1;
  min-height: 0;
  background: radial-gradient(var(--border) 1px, transparent 1.2px) 0 0 / 18px 18px;
}

@media (width < 60rem) {
  .picture { flex: none; height: max(16rem, 55vw) }
}

/* The zoom buttons go on the side where the map has only its one first box. */
.picture.forward :global(:has(> button[aria-label="Zoom in"])) { inset-inline: 0.5rem auto }

.picture .empty { margin: auto }

.map { font-family: var(--font-sans); user-select: none }
