.payment { font-weight: 600 }
.balance { display: flex; align-items: center; justify-content: space-between; gap: 1rem; padding-block: .5rem .25rem; border-top: 2px solid var(--border) }
.balance > b { font-size: 1.1rem }
