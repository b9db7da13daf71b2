.finder { display: grid; grid-template-columns: 22rem minmax(0, 1fr); gap: 1.25rem; align-items: start }
.answer { display: grid; gap: 1.25rem; min-width: 0 }

.booked { display: flex; gap: 1rem; align-items: center; border-color: var(--fluent); outline: 0 }
.booked > :global(svg) { flex: none; width: 2.25rem; height: 2.25rem; color: var(--fluent) }

@media (max-width: 56rem) {
  .finder { grid-template-columns: minmax(0, 1fr) }
}
