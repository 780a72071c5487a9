.bins {
  display: grid;
  grid-template-columns: repeat(6, minmax(0, 10rem));
  justify-content: center;
  padding: 0.5rem 0.25rem 0.75rem;
}

.bin {
  display: grid;
  justify-items: center;
  align-content: start;
  gap: 0;
  padding: 0.5rem 0.125rem;
  border-radius: 1rem;
  line-height: 1.25;
  text-align: center;
  white-space: normal;
  opacity: 1;
}

.bin small { color: var(--muted-foreground) }

.picture {
  position: relative;
  width: min(100%, clamp(4.5rem, 15dvh, 8.5rem));
  margin-bottom: 0.375rem;
}

.picture > svg { position: relative; display: block; width: 100%; height: auto }
.paint { fill: var(--bin) }
.shine { stroke: #fff; stroke-opacity: 0.3; stroke-width: 3 }

.emblem { position: absolute; inset: 52% 35% auto; color: var(--on-bin) }
.emblem :global(svg) { display: block; width: 100%; height: auto }

.lid { transform-origin: 15px 22px; transition: rotate 160ms }
.picture { transform-origin: bottom; transition: scale 160ms }

@media (hover: hover) {
  .bin:enabled:hover .lid { rotate: -16deg }
  .bin:enabled:hover .picture { scale: 1.04 }
}

.bin.targeted .picture .lid { rotate: -70deg }
.bin.targeted span.picture { scale: 1.12 }

kbd { display: none; margin-inline-end: 0.375rem; vertical-align: 0.1em }

@media (hover: hover) and (min-width: 50rem) {
  .bin:enabled kbd { display: inline-block }
}

.falling { position: absolute; inset: 0 20% auto; opacity: 0; animation: fall 420ms ease-in }
.falling + svg .lid { animation: gulp 560ms }

@keyframes fall {
  from { opacity: 1; translate: 0 -85%; rotate: -15deg }
  to { opacity: 1; translate: 0 70%; rotate: 25deg; scale: 0.6 }
}

@keyframes gulp {
  0%, 65% { rotate: -75deg }
}

@media (max-width: 40rem) {
  .bins { grid-template-columns: repeat(3, minmax(0, 1fr)); padding-block: 0 0.25rem }
  .bin { padding-block: 0.25rem; font-size: 0.875rem }
  .bin small { font-size: 0.75rem }
  .picture { width: clamp(3rem, 8dvh, 5rem); margin-bottom: 0.125rem }
}
