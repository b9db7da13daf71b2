.request { display: grid; gap: 1rem }
.request :global(#language) { font-size: 1.1rem; font-weight: 600; height: 2.75rem }
.segmented { display: flex; width: 100% }
.segmented button { flex: 1; padding-inline: 0.25rem }
.switch span { display: inline-flex; align-items: center; gap: 0.4rem }
