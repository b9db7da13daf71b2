.language { display: grid; grid-template-columns: 6.5rem 1fr 1fr auto; gap: 0.4rem; align-items: center }
.language strong { overflow-wrap: anywhere }
.language .remove { grid-column: 4 }
select, input { min-width: 0 }

.weekday { display: grid; grid-template-columns: 2.5rem minmax(0, 1fr) auto; align-items: start }
.weekday span { line-height: 2rem }
.shifts { display: grid; gap: 0.4rem }
.range { display: flex; gap: 0.4rem; align-items: center }
.range select, .range input { flex: 1 }
.add { justify-self: start }

@media (max-width: 40rem) {
  .language { grid-template-columns: 1fr 1fr auto }
  .language strong { grid-column: 1 / -1 }
  .language .remove { grid-column: 3 }
}
