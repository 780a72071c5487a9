/* The kitchen stays lit in dark mode, where the black bin and the outlines would disappear. */
.kitchen {
  --room: 100dvh;
  --wall: clamp(11rem, var(--room) - 28.5rem - var(--banner, 0rem), 24rem);
  --cupboard: 6.25rem;
  --grout: #f7fbf8;
  overflow: clip;
  border: 1px solid var(--border);
  border-radius: 1.25rem;
  background: var(--floor);
  color: var(--foreground);
}

/* The wall gives way to the notes about the list, so that the bins stay in reach. */
:global(.list-note + main) .kitchen { --room: calc(100dvh - 2rem) }
:global(.list-note + .list-note + main) .kitchen { --room: calc(100dvh - 4rem) }

/* The tiled wall and the worktop are painted behind whatever stands on the counter. */
.scene {
  position: relative;
  display: grid;
  min-height: calc(var(--wall) + var(--cupboard));
  background:
    linear-gradient(#dcae76 65%, #b4834c 65%) 0 var(--wall) / 100% 1.125rem no-repeat,
    linear-gradient(var(--floor), var(--floor)) 0 var(--wall) / 100% 100% no-repeat,
    linear-gradient(90deg, var(--grout) 3px, transparent 3px) 50% 0 / 4rem 4rem,
    linear-gradient(var(--grout) 3px, transparent 3px) 0 var(--wall) / 4rem 4rem,
    var(--tile);
}

.on-trial {
  --quote-size: 1.25rem;
  display: flex;
  flex-wrap: wrap;
  justify-content: space-between;
  align-items: center;
  gap: 0.125rem 2rem;
  padding: 0.5rem 1rem;
  background: var(--card);
  font-size: 0.875rem;
}

.on-trial :global(.quote) { gap: 0 }
.on-trial > p { margin: 0; color: var(--primary-text); font-weight: 600 }
.kitchen:has(.on-trial) { --banner: 3.75rem }

.round-bar {
  position: absolute;
  inset: 0.75rem 0.75rem auto;
  z-index: 1;
  display: flex;
  justify-content: space-between;
  align-items: start;
  gap: 0.5rem;
  pointer-events: none;
}

.round-bar > * { pointer-events: auto }

.progress {
  display: flex;
  align-items: center;
  gap: 0.625rem;
  margin: 0;
  padding: 0.375rem 0.75rem;
  border-radius: 1rem;
  background: var(--card);
  font-size: 0.8125rem;
  white-space: nowrap;
}

.dots { display: flex; gap: 3px }
.dots i { width: 0.5rem; height: 0.5rem; border-radius: 50%; background: var(--border) }
.dots .done { background: var(--primary) }

.help { margin: 0.625rem 0.5rem 0; font-size: 0.8125rem; text-align: center }

.prompt {
  min-height: 1.5em;
  margin: 0;
  padding-inline: 1rem;
  font: italic 1.25rem/1.5 var(--font-heading);
  text-align: center;
  overflow-wrap: anywhere;
}

.prompt.refused { color: #a52a1a; animation: shake 300ms }

@keyframes shake {
  25% { translate: -6px }
  75% { translate: 6px }
}

.notice {
  place-self: center;
  display: grid;
  justify-items: center;
  gap: 0.75rem;
  max-width: 40rem;
  margin: 3.25rem 0.75rem 0.75rem;
  padding: 1.25rem 1.75rem;
  border-radius: 1rem;
  background: var(--card);
  box-shadow: var(--raised);
  text-align: center;
}

.notice h2 { font-size: clamp(1.375rem, 3vw, 1.875rem) }
.notice > * { margin: 0 }

.welcome { display: grid; grid-template: "shelf" var(--wall) "notice" auto / minmax(0, 1fr); }

.welcome .notice {
  grid-area: notice;
  margin-top: 2.5rem;
  padding-block: 0;
  background: none;
  box-shadow: none;
}

.shelf {
  grid-area: shelf;
  display: flex;
  justify-content: center;
  align-items: end;
  translate: 0 0.8rem;
}

.shelf :global(svg) {
  flex: none;
  width: clamp(6rem, 14vw, 11rem);
  margin-inline: -1%;
  stroke-width: 1.3;
}

.kitchen:has(.welcome) { --wall: clamp(8rem, var(--room) - 32rem, 18rem) }
.kitchen:has(.welcome) .prompt { display: none }

@media (max-width: 40rem) {
  .kitchen {
    --wall: clamp(8.5rem, var(--room) - 28rem - var(--banner, 0rem), 16rem);
    --cupboard: 6.5rem;
  }

  .kitchen:has(.welcome) { --wall: 7.5rem }
  .on-trial { --quote-size: 1.0625rem; padding-block: 0.25rem; font-size: 0.75rem }
  .dots { display: none }
  .prompt { font-size: 1rem }
  .notice { padding-inline: 1rem }
}
