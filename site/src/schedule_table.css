.payment { font-weight: 600 }
.balance .number { font-size: 1.1rem }

/* On a phone, a long amount moves to the next line of its card, and isn't broken. */
@media (width <= 48rem) {
  .schedule :global(td:nth-child(n + 2)) { min-width: max-content }

  /* There are no columns, so each of these has its date below it and its amount beside it. */
  :is(.finished, .balance) { display: grid; grid-template-columns: 1fr auto; gap: 0 1rem; align-items: center; padding-block: .5rem .25rem }
  :is(.finished, .balance) > td { padding: 0 }
  :is(.finished, .balance) > td:nth-child(2) { grid-area: 2 / 1; color: var(--muted-foreground) }
  :is(.finished, .balance) > td:nth-child(3) { grid-area: 1 / 2 / span 2 }
  :is(.finished, .balance) > td:empty { display: none }
}
