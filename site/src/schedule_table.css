.payment { font-weight: 600 }
.balance { display: flex; align-items: center; justify-content: space-between; gap: 1rem; padding-block: .5rem .25rem; border-top: 2px solid var(--border) }
.balance > b { font-size: 1.1rem }

/* On a phone, a long amount moves to the next line of its card, and isn't broken. */
@media (width <= 48rem) {
  .schedule :global(td:nth-child(n + 2)) { min-width: max-content }
}
