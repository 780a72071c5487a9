.counter {
  --slot: min(16rem, 30.5vw);
  display: grid;
  grid-template: "lid body sleeve" / var(--slot) var(--slot) var(--slot);
  justify-content: center;
  outline: none;
  user-select: none;
}

.piece {
  display: grid;
  grid-template: var(--wall) minmax(var(--cupboard), auto) / var(--slot);
  justify-items: center;
  pointer-events: none;
}

.piece[data-role="lid"] { grid-area: lid; --towards-object: var(--slot) }
.piece[data-role="body"] { grid-area: body }
.piece[data-role="sleeve"] { grid-area: sleeve; --towards-object: calc(-1 * var(--slot)) }

/* The drawings lie on top of each other, so only their painted shapes may take a press. */
.piece .drawing {
  --size: min(var(--wall) - 2rem, 50vw);
  position: relative;
  align-self: end;
  width: var(--size);
  height: var(--size);
  max-width: none;
  margin-inline: -50%;
  touch-action: none;
  translate: 0 calc(4% + 0.4rem);
  transition: translate 300ms ease-out;
}

.attached .drawing { translate: var(--towards-object) calc(4% + 0.4rem) }
.shapes { pointer-events: visiblePainted; cursor: grab; animation: arrive 320ms ease-out }
.shapes :global(.placed) { transition: transform 300ms ease-out }
.attached .shapes:hover { filter: brightness(1.08) }

.lifted .drawing { opacity: 0.15 }

.carried {
  position: fixed;
  z-index: 10;
  width: min(11rem, 32vw);
  translate: -50% -55%;
  rotate: -7deg;
  filter: drop-shadow(0 10px 8px rgb(0 0 0 / 25%));
  pointer-events: none;
  transition: scale 140ms, translate 140ms;
}

.carried.over-bin { translate: -50% -85%; scale: 0.6 }

@keyframes arrive {
  from { opacity: 0; translate: 0 -10px }
}

.tag {
  align-self: start;
  display: grid;
  justify-items: center;
  gap: 0.125rem;
  width: auto;
  max-width: calc(100% - 0.25rem);
  margin-block: 1.75rem 0.25rem;
  padding: 0.5rem 0.875rem;
  border: 2px solid var(--border);
  border-radius: 0.75rem;
  background: var(--card);
  color: var(--foreground);
  line-height: 1.25;
  text-align: center;
  white-space: normal;
  overflow-wrap: anywhere;
  pointer-events: auto;
  touch-action: none;
}

.in-hand .tag {
  border-color: var(--primary);
  box-shadow: 0 0 0 3px color-mix(in srgb, var(--primary) 22%, transparent);
}

.attached .tag { border: 2px dashed var(--primary); background: none; color: var(--primary-text) }

@media (max-width: 40rem) {
  .tag { width: 100%; margin-top: 1.375rem; padding: 0.375rem 0.25rem; font-size: 0.8125rem }
  .tag small { font-size: 0.6875rem }
}
