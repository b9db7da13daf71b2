.needs { display: grid; gap: 0.6rem; padding: 0; list-style: none }
.needs li { display: grid; grid-template-columns: 1.5rem 2.25rem minmax(0, 19rem) minmax(4rem, 1fr) 5.5rem; gap: 0.75rem; align-items: center; margin: 0 }
.place { color: var(--muted-foreground); font-family: var(--font-heading); font-size: 1.3rem; text-align: center }
.mark { display: grid; place-items: center; height: 2.25rem; border-radius: 50%; background: var(--paper); color: var(--primary-text) }
.meter { display: flex; height: 1.1rem }
.meter span { border-radius: 4px }
.own { background: var(--fluent) }
.borrowed { background: repeating-linear-gradient(135deg, var(--fluent) 0 2px, color-mix(in srgb, var(--fluent) 20%, transparent) 0 6px) }
.count { font-variant-numeric: tabular-nums; font-weight: 600; text-align: end }

@media (max-width: 40rem) {
  .needs li { grid-template-columns: 1.25rem 1fr auto; gap: 0.25rem 0.5rem }
  .mark { display: none }
  .meter { grid-area: 2 / 2 / 3 / 4; height: 0.5rem }
}
