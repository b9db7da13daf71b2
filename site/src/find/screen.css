.finder { display: grid; grid-template-columns: 22rem minmax(0, 1fr); gap: 1.25rem; align-items: start }
.answer { display: grid; gap: 1.25rem; min-width: 0 }

.found { display: grid; gap: 1.25rem }
.found > header { display: flex; flex-wrap: wrap; gap: 0.5rem 1rem; align-items: center; justify-content: space-between }
.found h2 { font-size: 2.1rem; line-height: 1.15 }
.kind { color: var(--primary-text); font-size: 0.875rem; font-weight: 600 }
.rating { padding: 0.35rem 0.9rem; border: 1px solid var(--border); border-radius: 2rem }

@media (max-width: 56rem) {
  .finder { grid-template-columns: minmax(0, 1fr) }
}
