.finder { display: grid; grid-template-columns: 22rem minmax(0, 1fr); gap: 1.25rem; align-items: start }
.answer { position: sticky; top: 4.25rem; display: grid; gap: 1.25rem; min-width: 0 }

.examples { display: flex; gap: 0.5rem; align-items: center; overflow-x: auto; margin-top: 0.75rem; padding: 3px }
.examples button { flex: none; border: 1px solid var(--border); border-radius: 2rem; background: var(--card) }
.examples button[aria-pressed="true"] { border-color: var(--primary); background: var(--primary); color: var(--primary-foreground) }
.examples + .finder { margin-top: 0.75rem }

.moving { display: flex; flex-wrap: wrap; gap: 0.5rem 1rem; align-items: center }
.moving p { flex: 1 1 16rem; max-width: none; margin: 0 }

.booked { display: flex; gap: 1rem; align-items: center; border-color: var(--fluent); outline: 0 }
.booked > :global(svg) { flex: none; width: 2.25rem; height: 2.25rem; color: var(--fluent) }

@media (max-width: 56rem) {
  .finder { grid-template-columns: minmax(0, 1fr) }
  .answer { position: static }
}
