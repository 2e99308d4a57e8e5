.meter { position: relative; height: .5rem; margin-block: .25rem; min-width: 7rem; border-radius: 2px; background: color-mix(in srgb, var(--graphite) 14%, transparent) }
.meter > span { position: absolute; inset-block: 0; left: 0; border-radius: 2px }
.unpaid { background: var(--graphite) }
.fee { background: var(--pencil) }
.over { right: 0; background: repeating-linear-gradient(120deg, var(--held) 0 3px, var(--card) 3px 5px) }
.meter > .limit { inset-block: -.25rem; width: 2px; margin-left: -2px; background: var(--foreground) }

.meter-key { display: flex; flex-wrap: wrap; gap: .25rem 1.25rem; color: var(--muted-foreground); font-size: .8125rem }
.meter-key i { display: inline-block; width: 1.25rem; height: .5rem; margin-inline-end: .4rem; border-radius: 2px }
