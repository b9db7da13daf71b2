.headline { display: none }

@media screen and (max-width: 56rem) {
  .headline {
    position: sticky;
    top: 3.5rem; /* The bar at the top of the page is 3.25rem high. */
    z-index: 2;
    display: flex;
    gap: 0.75rem;
    align-items: center;
    width: 100%;
    min-height: 3.75rem;
    margin-bottom: 0.75rem;
    padding: 0.4rem 1rem;
    border: 1px solid var(--primary);
    border-radius: var(--radius);
    background: var(--card);
    box-shadow: 0 2px 10px rgb(0 0 0 / 18%);
    text-align: start;
  }

  /* A field that takes the focus comes out from under it. */
  .headline + :global(section) :global(*) { scroll-margin-top: 4.5rem }

  .lines { display: grid; flex: 1; min-width: 0; line-height: 1.25 }
  strong { font-family: var(--font-heading); font-size: 1.1rem }
  .offer { color: var(--primary-text) }
  small { overflow: hidden; color: var(--muted-foreground); text-overflow: ellipsis; white-space: nowrap }
}
