.editor { width: min(60rem, 100vw - 1.5rem); max-width: none; padding-bottom: 0 }
form { max-width: none }
.halves { display: grid; grid-template-columns: minmax(0, 6fr) minmax(0, 5fr); gap: 1.5rem 2.5rem }
.half { display: grid; gap: 1.5rem; align-content: start }
.half :global(section) { display: grid; grid-template-columns: minmax(0, 1fr); gap: 0.4rem; margin: 0; padding: 0; border: 0 }
.half :global(section > *) { margin-block: 0 }
.topics { gap: 0.35rem }

footer { position: sticky; bottom: 0; flex-wrap: wrap; padding-block: 0.9rem; border-top: 1px solid var(--border); background: var(--popover) }
footer .alert { flex-basis: 100% }
.remove { margin-right: auto }

@media (max-width: 50rem) {
  .halves { grid-template-columns: minmax(0, 1fr) }
}

@media (max-width: 26rem) {
  .topics { grid-template-columns: 1fr }
}
