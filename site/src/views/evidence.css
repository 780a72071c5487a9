.quote { display: grid; gap: 0.375rem }
.quote > * { margin: 0 }
.quote h3 { font-size: var(--quote-size, 1.5rem); line-height: 1.15; text-wrap: balance }
.count { color: var(--muted-foreground) }
.count strong { color: var(--foreground) }

.bin-chip {
  display: inline-block;
  padding: 0.0625rem 0.5rem;
  border-radius: 1rem;
  background: var(--bin);
  box-shadow: inset 0 0 0 1px rgb(255 255 255 / 18%);
  color: var(--on-bin);
  font-size: 0.75rem;
  font-weight: 600;
  line-height: 1.5;
  white-space: nowrap;
  print-color-adjust: exact;
}

.mark {
  display: inline-flex;
  align-items: center;
  gap: 0.125rem;
  font-size: 0.95em;
  font-weight: 600;
}

.tile {
  display: grid;
  justify-items: center;
  align-content: start;
  gap: 0.25rem;
  margin: 0;
  font-size: 0.8125rem;
  line-height: 1.2;
  text-align: center;
  overflow-wrap: anywhere;
}

.tile .plate { width: 100%; padding: 10% }

.part-label {
  display: flex;
  align-items: center;
  gap: 0.75rem;
  padding-block: 0.25rem;
  overflow-wrap: anywhere;
}

.part-label .plate { width: 3rem; height: 3rem; padding: 0.25rem; stroke-width: 2.2 }

.part-label p, .part-label small {
  margin: 0;
  color: var(--muted-foreground);
  font-size: 0.8125rem;
  font-weight: normal;
}
