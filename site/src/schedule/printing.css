.withheld { display: none }

/* A view says data-confidential while it may show a confidential topic or note. This is left to the
   styles, so that it holds even if the page isn't told that it's being printed. */
@media print {
  :global(.shell:has([data-confidential])) { display: none }
  :global(.shell:has([data-confidential])) ~ .withheld { display: block; max-width: none; color: black }
}
