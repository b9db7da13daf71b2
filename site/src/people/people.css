.legend { font-size: 0.8rem }
.legend > span { display: inline-flex; gap: 0.3rem; align-items: center }
.name { display: flex; gap: 0.65rem; align-items: center }
.approved { display: inline-flex; gap: 0.2rem; align-items: baseline; margin-left: 0.5rem; color: var(--primary-text) }
.approved :global(svg) { width: 0.7rem; height: 0.7rem }
.topics { color: var(--muted-foreground) }

.abilities { display: flex; flex-wrap: wrap; gap: 0.3rem; margin: 0; padding: 0.3rem 0; list-style: none }
.abilities li { display: flex; gap: 0.45rem; align-items: center; margin: 0; padding: 0.1rem 0.55rem; border-radius: 1rem; background: var(--paper); font-size: 0.82rem; white-space: nowrap }
.abilities span { display: inline-flex; gap: 0.1rem; align-items: center; color: var(--level) }
.abilities :global(svg) { width: 0.85rem; height: 0.85rem }

.hours { justify-items: end }
.week { display: flex; gap: 2px }
.week span { width: 1.2rem; border-radius: 4px; background: var(--paper); color: var(--muted-foreground); font-size: 0.7rem; line-height: 1.3rem; text-align: center }
.week .works { background: var(--primary); color: var(--primary-foreground) }

@media (max-width: 40rem) {
  .hours { display: flex; gap: 0.5rem; min-width: 15rem }
}
