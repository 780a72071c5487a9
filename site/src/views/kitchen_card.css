.controls {
  display: flex;
  flex-wrap: wrap;
  justify-content: space-between;
  align-items: end;
  gap: 0.75rem;
  max-width: 48rem;
  margin: 0.5rem auto 1.75rem;
}

.sheet {
  --quote-size: 1.25rem;
  position: relative;
  display: grid;
  gap: 0.75rem;
  max-width: 48rem;
  margin: 0 auto 1.5rem;
  padding: clamp(1rem, 4vw, 2.25rem);
  background: #fff;
  box-shadow: var(--raised);
  color: #24211d;
  font-size: 0.8125rem;
  line-height: 1.3;
  overflow-wrap: anywhere;
  print-color-adjust: exact;
}

.sheet p, .sheet h2, .sheet h3 { margin: 0 }
.sheet h2 { font-size: 2rem; line-height: 1.2 }
.sheet h3 { font-size: 1.25rem }

.topline {
  display: flex;
  flex-wrap: wrap;
  justify-content: space-between;
  align-items: center;
  gap: 0.25rem 1rem;
}

section {
  display: grid;
  gap: 0.375rem;
  padding-left: 0.875rem;
  border-left: 0.375rem solid var(--bin, #cfc8ba);
  break-inside: avoid;
}

.sound { grid-template-columns: 1fr 1fr; --quote-size: 1rem }
.sound .eyebrow { grid-column: 1 / -1 }

.rule { display: flex; justify-content: space-between; align-items: center; gap: 0.75rem }
.sheet :global(.quote) { gap: 0 }

.stamp {
  flex: none;
  padding: 0.125rem 0.625rem;
  border: 2px solid;
  border-radius: 0.25rem;
  color: #b5321f;
  font-weight: 700;
  letter-spacing: 0.1em;
  text-transform: uppercase;
  rotate: -5deg;
}

.entries {
  display: grid;
  grid-template-columns: 1fr 1fr;
  gap: 0.375rem 1rem;
  margin: 0;
  padding: 0;
  list-style: none;
}

.entries li { display: flex; align-items: center; gap: 0.625rem; margin: 0 }
.plate { width: 3.25rem; padding: 0.25rem; stroke-width: 2.2 }
.note, .more { color: #5c564d; font-size: 0.75rem }

footer {
  display: flex;
  flex-wrap: wrap;
  justify-content: space-between;
  gap: 0.5rem;
  padding-top: 0.625rem;
  border-top: 1px solid #cfc8ba;
}

footer > span { display: grid; justify-items: center; gap: 0.125rem }
footer small { font-size: 0.75rem }

@media screen {
  /* A fridge magnet holds the sheet up. */
  .sheet::before {
    content: "";
    position: absolute;
    top: -0.875rem;
    left: calc(50% - 1.125rem);
    width: 2.25rem;
    height: 2.25rem;
    border-radius: 50%;
    background: radial-gradient(circle at 35% 30%, #f08a70, #c4472b 60%);
    box-shadow: 0 3px 4px rgb(0 0 0 / 30%);
  }
}

@media screen and (max-width: 40rem) {
  .entries, .sound { grid-template-columns: 1fr }
  footer { display: grid; grid-template-columns: repeat(3, 1fr) }
}

@media print {
  /* These sizes leave a full card room for a long name, and for the notes about the list. */
  .sheet { gap: 0.5rem; max-width: none; margin: 0; padding: 0; box-shadow: none }
  .sheet h2 { font-size: 1.375rem }
  section, .entries { row-gap: 0.25rem }
  .topline { gap: 0 0.375rem }
  .topline :global(.list-note) { margin: 0; padding: 0 0.25rem; font-size: 0.6875rem }
}
