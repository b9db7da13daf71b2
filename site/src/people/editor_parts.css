.language { display: grid; grid-template-columns: 6.5rem 1fr 1fr auto; gap: 0.4rem; align-items: center }
.language strong { overflow-wrap: anywhere }
.language :global(.remove) { grid-column: 4 }
section :global(select), input { min-width: 0 }

.weekday { display: grid; grid-template-columns: 2.5rem minmax(0, 1fr) auto; align-items: start }
.weekday span { line-height: 2rem }
.shifts { display: grid; grid-template-columns: minmax(0, 1fr); gap: 0.4rem }
.range { display: flex; gap: 0.4rem; align-items: center }
.range :global(select), .range input { flex: 1; width: 0 }
.add { justify-self: start }

@media (max-width: 40rem) {
  .language { grid-template-columns: 1fr 1fr }
  .language select { grid-row: 2 }
  .language :global(.remove) { grid-area: 1 / 2; justify-self: end }
  .range :global(select) { padding-inline: 0.4rem; background-image: none }
}
