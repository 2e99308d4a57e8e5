.stage-row { display: grid; grid-template-columns: minmax(0, 1fr) 9rem 10rem auto; align-items: start; gap: .75rem; padding: .75rem; border: 0; border-radius: var(--radius); background: var(--paper) }
.stage-row > button { margin-top: 1.7rem }
output { font-weight: 600 }

@media (width < 40rem) {
  .stage-row { grid-template-columns: minmax(0, 1fr) 9rem auto; gap: .5rem }
  .stage-row > :global(:first-child) { grid-column: span 3 }
}
