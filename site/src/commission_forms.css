/* A stage's title and fee are on one line, and its two dates on the next. */
.stage-row { display: grid; grid-template-columns: repeat(2, minmax(0, 1fr)) auto; align-items: start; gap: .75rem; padding: .75rem; border: 0; border-radius: var(--radius); background: var(--paper) }
.stage-row > button { grid-area: 1 / 3 / span 2; margin-top: 1.7rem }
output { font-weight: 600 }

@media (width < 40rem) {
  .stage-row { grid-template-columns: minmax(0, 1fr) auto; gap: .5rem }
  .stage-row > button { grid-area: 1 / 2 }
  .stage-row > :global(div:not(:first-child)) { grid-column: span 2 }
}

/* The schedule can be long, so Save and Cancel stay at the bottom of the dialog while it scrolls. A
   field that gets the focus is scrolled clear of them. */
.long-form > :global(footer) { position: sticky; bottom: -1.5rem; z-index: 3; padding-bottom: 1.5rem; background: var(--popover) }
.long-form > :global(footer:last-child) { margin-bottom: -1.5rem }
:global(dialog):has(> .long-form) { scroll-padding-bottom: 8rem }
