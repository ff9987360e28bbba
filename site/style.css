@import "stet/look";

/* The cobalt of Fez tile, on lime plaster. The build works out the other colors from this one. */
@palette { color: #1d4e89; gray: warm }

:root {
  --font-heading: "Iowan Old Style", "Palatino Linotype", Palatino, Georgia, "Liberation Serif", serif;
  --radius: 0.5rem;
  --font-size: 15px;
  --background: light-dark(#fdfaf4, #181613);
  --sidebar: light-dark(#f8f2e6, #12110e);
  --secondary: light-dark(#f4eddf, #2b2823);
  --accent: light-dark(#f1e8d8, #332f29);
  --border: light-dark(#e6dcc9, #35312a);
}

/* A name or an address may be one long word. Unlike break-word, this lets its box shrink too. */
body { overflow-wrap: anywhere }

/* Wide enough for a chart's tip to keep its figures on one line. */
[role=tooltip] { max-width: min(26rem, 100vw - 0.75rem) }

h1 { font-size: 2rem }
h2 { font: 700 1.35rem / 1.25 var(--font-heading) }
.card p, .card .alert { margin-block: 0 }
main > section { border-top: 1px solid var(--border); padding-top: 1.5rem }
.prose { width: fit-content; max-width: 68ch; white-space: pre-line }
[role=tab] i { margin-inline-start: 0.2rem; font-family: var(--font-heading); font-weight: 400 }
.refusal { display: grid; justify-items: center; gap: 1rem; max-width: 36rem; margin-inline: auto; padding: 20vh 1rem 0; text-align: center }
.slim { max-width: 28rem }
.two-lines small { display: block; color: var(--muted-foreground); font-weight: 400 }
.repair-form { max-width: 46rem }
.pair { display: grid; grid-template-columns: repeat(auto-fit, minmax(min(16rem, 100%), 1fr)); gap: 1rem }

.facts { display: flex; flex-wrap: wrap; gap: 0.75rem 2.5rem }
.facts dt { color: var(--muted-foreground); font-size: 0.85rem }
.facts dd { margin: 0; font-weight: 500 }

/* The frame for someone who is signed in. */
.shell > header { border-top: 20px solid transparent; border-image: url(/zellij.svg) 96 0 0 / 20px 0 0 round }
.brand { font-family: var(--font-heading); font-size: 1.2rem }
.me { flex-wrap: nowrap; justify-content: space-between }
.me a { display: flex; align-items: center; gap: 0.6rem; min-width: 0; color: inherit; text-decoration: none; line-height: 1.25 }
.me small { display: block; color: var(--muted-foreground) }

/* A grid of cards, each of which is one link. */
.cards { display: grid; grid-template-columns: repeat(auto-fill, minmax(min(18rem, 100%), 1fr)); gap: 1rem; padding: 0; list-style: none }
.cards > li { position: relative; display: grid; gap: 0.4rem; align-content: start }
.cards > li:hover { border-color: var(--ring) }
.cards .craft { display: grid; grid-template-columns: 3.75rem 1fr; align-items: center }
.cards h2 { margin: 0 }
.cards h2 + p { margin: -0.25rem 0 0.5rem }
.cards h2 a { color: inherit; text-decoration: none }
.cards h2 a::after { content: ""; position: absolute; inset: 0 }

/* The frame for a visitor. */
.doorway { display: grid; grid-template-columns: 1fr 1fr; min-height: 100dvh }
.doorway > aside { display: grid; place-items: center; padding: 2rem; background: #12325e url(/zellij.svg) center }
.doorway > aside > div { max-width: 23rem; padding: 6rem 2.5rem 3rem; border-radius: 12rem 12rem 0.5rem 0.5rem; background: var(--background); outline: 6px solid #12325e; text-align: center }
.doorway > main { align-self: center }
.app-name { margin-bottom: 1rem; font: 600 2.4rem / 1.1 var(--font-heading); color: var(--primary-text) }

@media (width < 48rem) {
  .shell > header { border-top: 0; border-image: none; background: var(--sidebar) }
  .doorway { grid-template: auto 1fr / 1fr }
  .doorway > aside > div { padding: 3rem 1.5rem 1.5rem }
  .doorway > main { align-self: start }
  .app-name { font-size: 1.7rem }
}

.sign-in { width: 100%; max-width: 24rem; margin-inline: auto }
.signed-out { visibility: hidden }
.sign-in-again { width: 26rem; border: 0; background: none; box-shadow: none }
.sign-in-again[open] { display: grid; gap: 1rem }
.sign-in-again > .row { order: -1 }
.sign-in-again::backdrop { background: var(--background) }
fieldset[name=code] { display: contents }
