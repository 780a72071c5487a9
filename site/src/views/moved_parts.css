.moved { --plate: #fffdf8; padding: 1rem 1.25rem; border-radius: 1.25rem; background: var(--floor) }
.moved h2 { margin: 0; font-size: 1.25rem }
.moved p { margin: 0.125rem 0 0.75rem }

.tiles {
  display: grid;
  grid-template-columns: repeat(auto-fill, minmax(5.25rem, 1fr));
  gap: 0.875rem 0.625rem;
  margin: 0;
  padding: 0;
  list-style: none;
}
