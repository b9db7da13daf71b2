.not-found { display: grid; gap: 1.1rem }
h2 { font-size: 2.1rem; line-height: 1.15 }
.kind { color: var(--basic); font-size: 0.875rem; font-weight: 600 }
.misses { display: grid; gap: 0.75rem; padding: 1rem; border-radius: var(--radius); background: var(--paper); list-style: none }
.misses li { display: flex; gap: 0.75rem; align-items: center; margin: 0 }

@media (max-width: 40rem) {
  h2 { font-size: 1.7rem }
}
