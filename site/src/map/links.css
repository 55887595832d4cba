/* Only a handle takes the pointer, so while the links are hovered, it's on the pointed one. */
.links, .links:hover .gives-way .handle { pointer-events: none }
.handle { pointer-events: auto; cursor: pointer }

.cutter { opacity: 0 }
.cutter circle { fill: var(--card); stroke: currentColor; stroke-width: 1.5 }
.reach { fill: none; stroke: transparent; stroke-width: 13 }

/* This marks both a wire and its scissors, and has to outweigh the fading in wires.css. */
:global(svg.map) .links :global(g.doomed), :global(svg.map) .links:hover :global(g.pointed) {
  color: var(--destructive);
  opacity: 1;
}
