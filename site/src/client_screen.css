.standing { display: grid; gap: .75rem }
.standing dl { display: flex; flex-wrap: wrap; gap: .75rem 3rem; margin: 0 }
.standing dl > div { position: relative }
.standing dt { color: var(--muted-foreground); font-size: .875rem }
.standing dd { margin: 0; font-size: 1.5rem; font-weight: 600; font-variant-numeric: tabular-nums }
.standing [data-sign]::before { content: attr(data-sign); position: absolute; bottom: 0; inset-inline-start: -2rem; color: var(--muted-foreground); font-size: 1.5rem }
.standing .limit { margin-inline-start: auto; text-align: end }
.standing p { font-weight: 600 }

/* On a phone the sum runs down the page. */
@media (width < 48rem) {
  .standing dl { display: grid; gap: .25rem }
  .standing dl > div, .standing .limit { display: flex; align-items: baseline; justify-content: space-between; margin: 0; padding-inline-start: 1.25rem }
  .standing dd { font-size: 1.1rem }
  .standing [data-sign]::before { inset-inline-start: 0; font-size: 1.1rem }
}
