/* Only the fields scroll. A refusal and the buttons stay below them, and so can't cover one. */
.editor {
  --inset: 1.5rem;
  display: flex;
  flex-direction: column;
  width: min(46rem, 100vw - 1rem);
  max-width: none;
  padding: 0;
}

form { display: flex; flex-direction: column; gap: 0; min-height: 0; max-width: none }

.fields {
  display: grid;
  gap: 0.875rem;
  padding: var(--inset);
  overflow-y: auto;
  scroll-padding-block: 2rem 0.5rem;
}

#problem { margin: 0.5rem var(--inset); overflow-wrap: anywhere }

.heading { display: flex; align-items: center; gap: 1rem; overflow-wrap: anywhere }
.heading h2 { margin: 0; font-size: 1.5rem }
.plate { width: 5.5rem; padding: 0.5rem }

.part {
  display: grid;
  grid-template-columns: repeat(4, minmax(0, 1fr));
  gap: 0.625rem 0.75rem;
  padding-top: 0.875rem;
  border-top: 1px solid var(--border);
  font-size: 0.875rem;
}

.part :is(select, input:not([type="checkbox"])) { width: 100%; min-width: 0 }
.double { grid-column: span 2 }
.whole, .switch { grid-column: 1 / -1 }
.switch { font-weight: 600 }

footer {
  display: flex;
  flex-wrap: wrap;
  justify-content: end;
  gap: 0.5rem;
  margin: 0;
  padding: 0.75rem var(--inset);
  border-top: 1px solid var(--border);
}

.remove { margin-inline-end: auto }

@media (max-width: 40rem) {
  .editor { --inset: 0.75rem }
  footer button { font-size: 0.875rem }
  .part { grid-template-columns: repeat(2, minmax(0, 1fr)) }
}
