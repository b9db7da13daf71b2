.sample {
  max-width: none;
  margin-block: -1rem 1.25rem;
  padding: 0.45rem 1rem;
  border-radius: var(--radius);
  background: color-mix(in srgb, var(--fluent) 10%, transparent);
  font-size: 0.85rem;
  text-align: center;
}

.date-question { display: flex; flex-wrap: wrap; gap: 0.75rem 1.5rem; justify-content: space-between; align-items: center }
.date-question p { flex: 1 1 20rem; margin: 0 }

.stack { --gap: 0.5rem }
.stack :global(button) { width: 100%; justify-content: start }

@media (max-width: 40rem) {
  .sample { margin-top: -0.5rem }
}
