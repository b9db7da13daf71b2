.opener { display: inline-flex; gap: 0.35rem; margin-top: 0.4rem; font-size: 0.82rem }
.pointing { width: min(66rem, 100vw - 1.5rem); max-width: none }
h2 { font-size: 1.7rem }
.tiles { display: grid; grid-template-columns: repeat(auto-fill, minmax(min(11rem, 45%), 1fr)); gap: 0.5rem }
.tiles button { display: flex; flex-direction: column; align-items: center; justify-content: center; min-height: 4.75rem; padding: 0.4rem; border-radius: var(--radius); background: var(--paper); text-align: center }
.tiles button:hover { background: color-mix(in srgb, var(--fluent) 18%, transparent) }
.tiles :global(svg) { width: 1.75rem; height: 1.75rem }
bdi { font-size: 1.15rem; overflow-wrap: anywhere }
small { color: var(--muted-foreground) }
