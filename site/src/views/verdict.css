.verdict {
  place-self: center;
  display: flex;
  align-items: center;
  gap: 1.5rem;
  width: min(42rem, 100% - 1.5rem);
  margin-block: 3.25rem 0.75rem;
  padding: 1.25rem;
  border-radius: 1rem;
  background: var(--card);
  box-shadow: var(--raised);
}

.plate { width: 28%; padding: 3% }
.words { display: grid; justify-items: start; gap: 0.625rem; overflow-wrap: anywhere }
.words > * { margin: 0 }
h2 { font-size: clamp(1.125rem, 3vw, 1.625rem); line-height: 1.35 }

mark {
  padding: 0 0.375rem;
  border-radius: 0.375rem;
  background: var(--bin);
  color: var(--on-bin);
  box-decoration-break: clone;
}

@media (max-width: 40rem) {
  .verdict { gap: 0.75rem; padding: 0.75rem; font-size: 0.875rem }
}
