.whole b { font-size: 1.5rem }
.group { display: grid; grid-template-columns: minmax(0, 1fr); gap: .5rem; margin-top: .75rem }
.group > header { display: flex; flex-wrap: wrap; align-items: baseline; justify-content: space-between; gap: 0 1rem }
.group > header b { font-size: 1.1rem }
.overdue > header { color: var(--held) }

/* Each group is a table of its own, and this lines up their columns. */
@media (width > 48rem) {
  .group :global(th:nth-child(-n + 2)) { width: 28% }
  .group :global(th:is(:nth-child(3), :nth-child(4))) { width: 14% }
}

/* On a phone, a stage's title gets a line of its card to itself. */
@media (width <= 48rem) {
  .group :global(td:nth-child(2)) { flex-basis: 100% }
}
