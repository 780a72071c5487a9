.differences {
  padding: 1rem;
  border: 1px solid var(--border);
  border-radius: 1rem;
  overflow-wrap: anywhere;
}

.differences h3 { margin: 0; font-size: 1.125rem }
