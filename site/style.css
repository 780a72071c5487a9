@import "stet/look";

@palette { color: #1f6f5c; gray: warm }

:root {
  --font-size: 16px;
  --font-heading: "Iowan Old Style", Charter, Georgia, "Liberation Serif", serif;
  --radius: 0.625rem;
  --raised: 0 1px 2px rgb(0 0 0 / 8%), 0 8px 24px rgb(60 40 10 / 12%);
}

[data-bin] { --on-bin: #fff }
[data-bin="yellow"] { --bin: #f7cb2d; --on-bin: #33302b }
[data-bin="blue"] { --bin: #2f6fc4 }
[data-bin="brown"] { --bin: #8a5733 }
[data-bin="black"] { --bin: #43474d }
[data-bin="glass"] { --bin: #2b7f52 }
[data-bin="take_back"] { --bin: #c4472b }

h2, h3 { font-family: var(--font-heading); letter-spacing: -0.01em }
button.large { height: auto; padding: 0.625rem 1.375rem; font-size: 1.0625rem; font-weight: 600 }

.page { max-width: 72rem; margin-inline: auto; padding: 0 clamp(0.375rem, 2vw, 1.5rem) 1rem }

.masthead {
  display: flex;
  flex-wrap: wrap;
  justify-content: space-between;
  align-items: center;
  gap: 0.25rem 2rem;
  padding: 0.875rem 0.25rem;
}

.masthead h1 { margin: 0; font-size: 1.75rem }

.library { position: absolute }

.drawing {
  fill: none;
  stroke: #33302b;
  stroke-width: 1.7;
  stroke-linecap: round;
  stroke-linejoin: round;
  overflow: visible;
}

@media (prefers-reduced-motion: reduce) {
  * { animation: none !important; transition: none !important }
}
