.rule-card {
  display: grid;
  grid-template: "rule broken" auto "followed broken" 1fr / minmax(0, 1fr) minmax(0, 1fr);
  gap: 0.5rem 2rem;
  padding: 1.5rem;
  border: 1px solid var(--border);
  border-top: 0.5rem solid var(--bin);
  border-radius: 1.25rem;
  background: var(--card);
}

.rule-card.first { --quote-size: clamp(1.75rem, 4.5vw, 3rem); box-shadow: var(--raised) }
header { grid-area: rule }

section { display: grid; align-content: start; gap: 0.75rem }
section > * { margin: 0 }
h4 { font-size: 1rem }

.followed { grid-area: followed; padding-block: 1rem }

.broken {
  grid-area: broken;
  padding: 1rem 1.25rem 1.25rem;
  border-radius: 1rem;
  background: var(--floor);
}

.broken:has(.holds) { align-self: start; background: var(--tile) }

.broken button { justify-self: start; margin-top: 0.25rem }
.broken button:not(.primary) { background: var(--card) }

.holds { display: flex; gap: 0.5rem }
.holds :global(svg) { flex: none; width: 1.5rem; height: 1.5rem; color: var(--primary-text) }

.tiles {
  display: grid;
  grid-template-columns: repeat(auto-fill, minmax(5.25rem, 1fr));
  gap: 0.875rem 0.625rem;
  margin: 0;
  padding: 0;
  list-style: none;
}

.broken .tiles {
  --plate: #fffdf8;
  grid-template-columns: repeat(auto-fill, minmax(max(5.25rem, 22%), 1fr));
}

.unknown {
  padding: 0.125rem 0.5rem;
  border: 1px dashed;
  border-radius: 1rem;
  color: var(--muted-foreground);
  font-size: 0.75rem;
}

@media (max-width: 50rem) {
  .rule-card {
    grid-template: "rule" "followed" "broken" / minmax(0, 1fr);
    padding: 1rem 0.75rem 0.75rem;
  }

  .unknown { padding-inline: 0.25rem; white-space: nowrap }
  .broken { padding-inline: 0.75rem }

  .tiles, .broken .tiles {
    grid-template-columns: repeat(auto-fill, minmax(4.5rem, 1fr));
    column-gap: 0.375rem;
  }
}
