.lanes { display: grid; grid-template-columns: repeat(auto-fit, minmax(min(18rem, 100%), 1fr)); align-items: start; gap: 1.5rem }
.lane, .lane ul { display: grid; grid-template-columns: minmax(0, 1fr); gap: .75rem; margin: 0; padding: 0; border: 0; list-style: none }
.lane > header { display: flex; flex-wrap: wrap; align-items: baseline; justify-content: space-between; gap: 0 .5rem; padding-bottom: .5rem; border-bottom: 3px solid var(--lane) }
.lane > header p { color: var(--muted-foreground); font-size: .875rem }
.lane h2 { font-size: 1.4rem }
.lane > .empty { padding-block: 2rem; border: 1px dashed var(--border); border-radius: var(--radius) }
.ready { --lane: var(--ready) }
.held { --lane: var(--held) }
.started { --lane: var(--pencil) }

.stage { display: grid; grid-template-columns: minmax(0, 1fr); gap: .5rem; padding: 1rem }
.heading { display: flex; align-items: baseline; justify-content: space-between; gap: .75rem }
.heading h3 { font-size: 1.15rem }
.heading b { font-weight: 600; white-space: nowrap }
.for { margin-top: -.4rem; color: var(--muted-foreground); font-size: .875rem }
.outlook { display: flex; align-items: center; gap: .4rem; color: var(--muted-foreground); font-size: .875rem }
.held .outlook { color: var(--held); font-weight: 600 }
.stage > footer { display: flex; flex-wrap: wrap; align-items: center; justify-content: space-between; gap: .5rem; margin-top: .25rem }

.first-steps { display: grid; grid-template-columns: repeat(auto-fit, minmax(14rem, 1fr)); gap: 1.5rem; margin-bottom: 2rem; padding: 1.5rem; list-style: none; counter-reset: step }
.first-steps li { display: grid; grid-template-columns: auto 1fr; align-content: start; gap: .15rem .75rem; margin: 0; font-weight: 600 }
.first-steps li::before { content: counter(step); counter-increment: step; grid-row: span 2; display: grid; place-items: center; width: 2rem; height: 2rem; border-radius: 50%; background: var(--pencil); color: #292524 }
.first-steps span { color: var(--muted-foreground); font-weight: 400 }
