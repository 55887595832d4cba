.controls { display: flex; flex-wrap: wrap; align-items: center; gap: 0.4rem }
.controls .primary { min-width: 9.5rem }
.position { margin-inline: 0.5rem; color: var(--muted-foreground); font-variant-numeric: tabular-nums }

.narration { margin: 0; padding: 0; list-style: none; font-size: 0.85rem }
.narration li { margin: 0 0 0.15rem; color: var(--muted-foreground); overflow-wrap: anywhere }
.narration strong { margin-inline-end: 0.35rem; color: var(--foreground); font-weight: 600 }

.narration li::before {
  content: "";
  display: inline-block;
  width: 8px;
  height: 8px;
  margin-inline-end: 0.5rem;
  border-radius: 50%;
  background: var(--tone);
}
