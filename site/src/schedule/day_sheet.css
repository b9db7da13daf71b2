.day-sheet { display: none }

@media print {
  :global(.shell:has(~ .day-sheet)) { display: none }
  :global(:root:has(.day-sheet)), :global(body:has(> .day-sheet)) { color-scheme: light; background: white }

  .day-sheet { display: block; background: white; font-size: 11pt; line-height: 1.3 }
  .day-sheet, .day-sheet * { color: black }
  h1 { font-size: 20pt }
  h2 { margin: 0 0 4pt; font-size: 13pt }
  p { max-width: none; margin: 0 }
  header { margin-bottom: 12pt }
  .detail { font-size: 10pt }

  table { width: 100%; table-layout: fixed; font-size: inherit }
  th, td { height: auto; padding: 5pt 8pt 5pt 0; border-bottom: 0.5pt solid black; background: none; vertical-align: top; white-space: normal; overflow-wrap: anywhere }
  th { border-bottom-width: 1.5pt; font-size: inherit; font-weight: 600 }
  th:nth-child(1) { width: 23% }
  th:nth-child(2) { width: 17% }
  th:nth-child(4) { width: 28% }
  tr, footer { break-inside: avoid }

  footer { margin-top: 16pt }
  ul { margin: 0 0 4pt; padding: 0; list-style: none }
  li { margin: 0 }
}
