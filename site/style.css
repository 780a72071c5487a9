@import "stet/look";

@palette { color: #1f6f5c; gray: warm }

:root {
  --font-size: 16px;
  --font-heading: "Iowan Old Style", Charter, Georgia, "Liberation Serif", serif;
  --tile: light-dark(#e2efe8, #263832);
  --floor: light-dark(#f3ecdf, #2c2823);
  --plate: #e9f2ed;
  --radius: 0.625rem;
  --raised: 0 1px 2px rgb(0 0 0 / 8%), 0 8px 24px rgb(60 40 10 / 12%);
}

[data-bin] { --on-bin: #fff }
[data-bin="yellow"] { --bin: #f7cb2d; --on-bin: #33302b }
[data-bin="blue"] { --bin: #2f6fc4 }
[data-bin="brown"] { --bin: #8a5733 }
[data-bin="black"] { --bin: #43474d }
[data-bin="glass"] { --bin: #2b7f52 }
[data-bin="take_back"] { --bin: #c4472b }

h2, h3 { font-family: var(--font-heading); letter-spacing: -0.01em }
button.large { height: auto; padding: 0.625rem 1.375rem; font-size: 1.0625rem; font-weight: 600 }

.page { max-width: 72rem; margin-inline: auto; padding: 0 clamp(0.75rem, 2vw, 1.5rem) 1rem }

.masthead {
  display: flex;
  flex-wrap: wrap;
  justify-content: space-between;
  align-items: center;
  gap: 0.25rem 2rem;
  padding: 0.875rem 0.25rem;
}

.masthead h1 { margin: 0; font-size: 1.75rem }

.list-note {
  margin: 0 0 0.5rem;
  padding: 0.125rem 0.5rem;
  border-radius: 0.375rem;
  background: #fbeab0;
  color: #4d3b00;
  font-size: 0.875rem;
  text-align: center;
  text-wrap: balance;
}

/* The kitchen card has notes of its own, which go onto the fridge with it. */
.page:has(.sheet) > .list-note { display: none }

[role="tabpanel"] { padding: 0; outline: none }

.screen-header {
  display: flex;
  flex-wrap: wrap;
  justify-content: space-between;
  align-items: center;
  gap: 0.75rem 2rem;
  padding: 0.5rem 0.25rem;
}

.screen-header h2 { font-size: 1.5rem }

.eyebrow {
  margin: 0 0 0.375rem;
  color: var(--muted-foreground);
  font-size: 0.75rem;
  font-weight: 600;
  letter-spacing: 0.08em;
  text-transform: uppercase;
}

/* A drawing's dark outline needs a pale ground, even in dark mode. */
.plate { flex: none; border-radius: 22%; background: var(--plate) }

/* A notice would otherwise lie on the editor's Save and Cancel. */
:root:has(.editor) .toasts { --toasts-inset: 0.5rem 0.5rem auto auto }

/* A long name would otherwise push Undo off the screen. */
.toast { overflow-wrap: anywhere }

.library { position: absolute }

.drawing {
  fill: none;
  stroke: #33302b;
  stroke-width: 1.7;
  stroke-linecap: round;
  stroke-linejoin: round;
  overflow: visible;
}

@media (max-width: 40rem) {
  .masthead { gap: 0; padding-block: 0.5rem }
  .masthead h1 { font-size: 1.25rem }
  .masthead [role="tablist"] { width: 100%; justify-content: space-between; gap: 0 }
  .masthead [role="tab"], .screen-header button { font-size: 0.875rem }
  .list-note { margin-bottom: 0.25rem; font-size: 0.75rem }
}

@media (prefers-reduced-motion: reduce) {
  * { animation: none !important; transition: none !important }
}

@page { margin: 12mm }

@media print {
  .page { padding: 0 }
  .page > .alert { margin: 0 0 0.25rem; padding-block: 0; font-size: 0.75rem }
  .screen-only { display: none !important }
}
