@import "stet/look";

/* Graphite on warm paper, with the yellow of a pencil. */
@palette { color: #b45309; gray: warm; buttons: ink }

:root {
  --font-heading: "Iowan Old Style", "Palatino Linotype", Palatino, Georgia, serif;
  --radius: 10px;
  --paper: light-dark(#faf6ee, #171411);
  --pencil: #f5b91e;
  --ready: light-dark(#3f7d4e, #7cc58d);
  --held: light-dark(#b93a2b, #f28b7d);
  --graphite: light-dark(#57534e, #b8b0a6);
}

/* A title, a name or a reference may have no space to break at. An amount or a label isn't broken. */
body { background: var(--paper); overflow-wrap: anywhere }
button, .button, .badge, .number, dd, nav { overflow-wrap: normal }

h1 { font-size: 2.1rem }
h2, h3 { font-family: var(--font-heading) }
h2 { font-size: 1.3rem }
.hint { color: var(--muted-foreground); font-size: .875rem }

/* The look's own parts */
.columns { align-items: start; --column-width: 21rem }
.list > li { align-items: center; gap: .75rem }
.list small { white-space: normal }
.stats { margin-bottom: 1.75rem }
.stats > div { border-top: 3px solid var(--pencil) }

/* On a phone, a figure that's too long for half of a line takes all of it. */
@media (width < 30rem) {
  .stats { display: flex; flex-wrap: wrap }
  .stats > div { flex: 1 1 40%; min-width: min-content }
}

/* Dialogs. One that's drawn inside a card or a row would otherwise take its text's styles. */
dialog { text-align: start; white-space: normal; font-weight: 400 }
dialog.roomy { width: 44rem; max-width: calc(100vw - 2rem) }
.pair { display: grid; grid-template-columns: repeat(2, minmax(0, 1fr)); gap: .75rem }

/* Tables and rows */
.ledger { --background: var(--card); display: grid; grid-template-columns: minmax(0, 1fr); gap: .75rem; padding-block: .5rem }
.ledger tbody tr:last-child, .ledger tbody tr:last-child td { border-bottom: 0 }
.actions { display: flex; align-items: center; justify-content: end; gap: .25rem }
.two-lines small { display: block; color: var(--muted-foreground) }
.planned-start { color: var(--muted-foreground) }
.in-turn { margin: .15rem 0 0; font-size: .875rem; white-space: normal }
.in-turn > span { font-weight: 600 }
.needed { color: var(--held); font-size: 1.1rem }

@media (width >= 40rem) {
  .two-lines { padding-block: .4rem }
  .room { margin-inline-start: 2rem }
}

/* The look's `wide-only` still shows on a tablet, where some of these words don't fit. */
@media (width < 66rem) {
  .laptop-only { display: none }
  .ledger td.wrap { min-width: 5rem }
  .ledger .two-lines small { white-space: normal }
}

/* The frame */
.brand { white-space: nowrap; font-family: var(--font-heading); font-size: 1.2rem }
.logo { display: inline-grid; place-items: center; width: 1.7em; height: 1.7em; border-radius: 30%; background: var(--pencil); color: #292524 }
.me { display: flex; align-items: center; gap: .5rem; color: inherit; text-decoration: none; line-height: 1.2 }
.me .laptop-only { max-width: 10rem; overflow: hidden; text-overflow: ellipsis }
.me small { display: block; color: var(--muted-foreground) }

/* On a tablet, the top bar only has room for its links' words. */
@media (48rem < width < 72rem) {
  .shell > header nav svg { display: none }
}

@media (48rem < width < 54rem) {
  .shell > header nav a { padding-inline: .25rem }
}

/* Signing in */
.welcome { display: grid; grid-template-columns: repeat(auto-fit, minmax(min(20rem, 100%), 1fr)); align-items: center; align-content: center; gap: 3rem; max-width: 60rem; min-height: 100dvh; margin-inline: auto; padding: 1.5rem }
.welcome hgroup { display: grid; gap: 1rem; font-size: 1.15rem }
.welcome .logo { font-size: 2rem }
.welcome h1 { font-size: 3.2rem; line-height: 1.05 }
.welcome em { display: block; width: fit-content; background: linear-gradient(transparent 82%, var(--pencil) 82%) }
.sign-in { width: 100%; max-width: 24rem; margin-inline: auto }
.signed-out { visibility: hidden }
.sign-in-again { width: 26rem; border: 0; background: none; box-shadow: none }
.sign-in-again[open] { display: grid; gap: 1rem }
.sign-in-again > .row { order: -1 }
.sign-in-again::backdrop { background: var(--background) }
