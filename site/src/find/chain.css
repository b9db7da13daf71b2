.chain {
  display: flex;
  justify-content: center;
  margin: 0;
  padding: 1.5rem 1rem 1.25rem;
  border-radius: var(--radius);
  background: var(--paper);
  list-style: none;
}

.chain li { margin: 0 }
.person { display: flex; flex: 0 0 8rem; flex-direction: column; align-items: center; text-align: center; line-height: 1.3 }
.person strong { margin-top: 0.5rem; overflow-wrap: anywhere }
small { color: var(--muted-foreground) }
.person > :global(span) { width: 4rem; height: 4rem; font-size: 1.35rem }
.visitor { display: grid; place-items: center; border: 2px dashed var(--muted-foreground); border-radius: 50%; color: var(--muted-foreground) }
.visitor :global(svg) { width: 1.75rem; height: 1.75rem }

/* A stronger link is drawn with a thicker line, which reaches in under the names to each avatar. */
.joint { display: grid; flex: 0 1 16rem; grid-template-rows: 1.5rem 1rem auto; justify-items: center; align-content: start }
.language { display: flex; align-items: center; gap: 0.35rem; font-weight: 600; white-space: nowrap }
.wire { align-self: center; justify-self: stretch; margin-inline: -1.5rem; border-top: 7px solid var(--level); border-radius: 4px }
.level-good .wire { border-top-width: 4px }
.level-basic .wire { border-top: 3px dotted var(--level); border-radius: 0 }
.remarks { display: grid; justify-items: center; font-size: 0.875rem; text-align: center }

@media (max-width: 40rem) {
  .chain { flex-direction: column; padding: 1rem }
  .person { display: grid; flex: none; grid-template-columns: 3rem 1fr; column-gap: 0.75rem; text-align: start }
  .person > :global(span) { grid-row: span 2; width: 3rem; height: 3rem; font-size: 1rem }
  .person strong { margin: 0; align-self: end }
  .person small { align-self: start }
  .joint { flex: none; grid-template: 1fr 1fr / 3rem 1fr; column-gap: 0.75rem; min-height: 4.5rem; justify-items: start }
  .language { align-self: end }
  .wire { grid-area: 1 / 1 / 3; place-self: stretch center; margin: 0.35rem 0; border-left: 7px solid var(--level) }
  .joint .wire { border-top: 0 }
  .level-good .wire { border-left-width: 4px }
  .level-basic .wire { border-left: 3px dotted var(--level) }
  .remarks { display: flex; flex-wrap: wrap; align-items: baseline; column-gap: 0.5rem }
}
