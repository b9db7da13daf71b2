.substitutes { display: grid; grid-template-columns: repeat(auto-fill, minmax(min(18rem, 100%), 1fr)); gap: 0.6rem; padding: 0; outline: 0; list-style: none }
li { display: flex; gap: 0.75rem; align-items: center; margin: 0; padding: 0.55rem 0.5rem 0.55rem 0.9rem; border-radius: var(--radius); background: var(--paper) }
li > :global(svg) { color: var(--primary-text) }
li :global(.remove) { margin-left: auto }

form { display: flex; flex-flow: row wrap; gap: 0.75rem; align-items: end; max-width: none; padding-top: 1rem; border-top: 1px solid var(--border) }
form > label { flex: 1 1 7rem }
form > button { align-self: end }
.field { flex: 2 1 11rem }
.alert { flex-basis: 100% }
