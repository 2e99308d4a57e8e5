.commission > header { display: grid; grid-template-columns: minmax(0, 1fr) auto; align-items: start; gap: 1rem }
ol { margin: .75rem 0 0; padding: 0; list-style: none }
li { display: grid; grid-template-columns: minmax(0, 1fr) 7rem 8rem 6.5rem; align-items: center; gap: .25rem .75rem; min-height: 3.25rem; margin: 0; border-top: 1px solid var(--border) }
li:has(> :global(.actions)) { grid-template-columns: minmax(0, 1fr) 7rem 8rem 6.5rem 11rem }
.fee { text-align: end }
.two-lines small.held { color: var(--held) }

@media (width < 50rem) {
  li, li:has(> :global(.actions)) { grid-template-columns: minmax(0, 1fr) auto; padding-block: .5rem }
  li > :global(.actions) { grid-column: span 2 }
  .status { justify-self: end }
}
