.differences { padding: 1rem; border-radius: 1rem; background: var(--floor); overflow-wrap: anywhere }
.differences h3 { margin: 0; font-size: 1.125rem }
