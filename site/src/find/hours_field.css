.adders { display: flex; flex-wrap: wrap; gap: 0.3rem }
.adders button { flex: auto; gap: 0.2rem; padding-inline: 0.35rem }

.stretch { display: grid; gap: 0.4rem; margin-top: 0.5rem; padding: 0.5rem; border-radius: var(--radius); background: var(--paper) }
.flawed { outline: 1px solid var(--basic) }
.weekdays { display: grid; grid-template-columns: repeat(7, minmax(0, 1fr)); gap: 0.2rem }
.weekdays button { min-width: 0; padding-inline: 0; border: 1px solid var(--border); background: var(--card); font-size: 0.78rem }
.weekdays button[aria-pressed="true"] { border-color: var(--primary); background: var(--primary); color: var(--primary-foreground) }
.times { display: flex; gap: 0.4rem; align-items: center }
.times :global(select) { flex: 1; width: 0; min-width: 0 }
