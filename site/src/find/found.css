.found { display: grid; gap: 1.25rem }
.found > header { display: flex; flex-wrap: wrap; gap: 0.5rem 1rem; align-items: center; justify-content: space-between }
.found h2 { font-size: 2.1rem; line-height: 1.15 }
.kind { color: var(--primary-text); font-size: 0.875rem; font-weight: 600 }
.pill { display: flex; gap: 0.4rem; align-items: center; padding: 0.35rem 0.9rem; border: 1px solid var(--border); border-radius: 2rem }

.suggestion { display: flex; flex-wrap: wrap; gap: 0.5rem 0.75rem; align-items: center; padding: 0.6rem 0.75rem; border: 1px dashed var(--border); border-radius: var(--radius) }
.suggestion > :global(svg) { color: var(--basic) }
.suggestion p { flex: 1 1 14rem; margin: 0 }

.finish { display: flex; flex-flow: row wrap; gap: 0.75rem; max-width: none; padding-top: 1.25rem; border-top: 1px solid var(--border) }
.finish input { flex: 100 1 16rem; width: auto; height: 2.5rem }
.finish button { flex: 1 0 auto; height: 2.5rem; padding-inline: 1.25rem }

.offers { display: grid; gap: 0.25rem; padding: 0; list-style: none }
.offers li { margin: 0 }
.offers button { display: grid; grid-template-columns: 1fr auto 5rem; gap: 0.1rem 1.5rem; width: 100%; padding: 0.55rem 0.75rem; border-radius: 8px; text-align: start }
.offers button:hover { background: var(--paper) }
.offers button[aria-pressed="true"] { background: color-mix(in srgb, var(--fluent) 12%, transparent) }

@media (max-width: 40rem) {
  .found h2 { font-size: 1.7rem }
  .offers button { grid-template-columns: 1fr auto }
  .offers strong { grid-column: span 2 }
}
