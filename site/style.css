@import "stet/look";

/* Green, amber and red say how safe a recording is, so the app's own color is a quiet blue. */
@palette { color: #2b4c7e; gray: warm }

:root {
  --font-heading: "Iowan Old Style", Charter, "Bitstream Charter", Georgia, serif;
}

h1, h2, h3, p, li { overflow-wrap: anywhere }

article.card :is(p, h2, h3, ul, header) { margin-block: 0 }

#risk-count { background: var(--destructive-fill); color: var(--destructive-foreground); border-radius: 1rem }
.what { font-weight: 550 }
.mark { font-family: var(--font-sans) }

/* On a tablet, the bar only has room for its six links' words. */
.shell > header .brand { flex: none }
@media (48rem < width < 62rem) { .shell > header nav svg { display: none } }

/* Some messages stay, so they mustn't cover a phone's links, or the last row of a screen. */
@media (width <= 48rem) { .toasts { --toasts-inset: auto 1rem calc(4.5rem + env(safe-area-inset-bottom)) auto } }
.shell > main { padding-bottom: 7rem }

/* A warning may name every interview on a card. */
.toast { max-height: 25vh; overflow-y: auto; align-items: safe center }

dialog form p { margin-block: 0 }
dialog .list { max-height: 40vh; overflow-y: auto }

.tiles {
  display: grid;
  grid-template-columns: repeat(auto-fill, minmax(min(100%, 20rem), 1fr));
  gap: 1rem;
}

.tiles > * { align-content: start }
.place.lost { border-style: dashed; background: none; box-shadow: none }

/* The one thing to know on a screen. */
.banner { display: flex; flex-wrap: wrap; gap: .75rem 1rem; align-items: center; padding: 1rem 1.25rem; border-radius: var(--radius); background: var(--secondary) }
.banner > svg { width: 1.75rem; height: 1.75rem }
.banner > p { display: grid; flex: 1 1 12rem; max-width: none; margin: 0 }
.banner > .button { background: var(--card) }
.banner strong { font-size: 1.125rem }
.banner.is-safe { background: var(--success-soft); color: var(--success) }
.banner.is-not_safe { background: var(--warning-soft); color: var(--warning) }
.banner.is-lost { background: var(--destructive-soft); color: var(--destructive) }

/* Signing in */
.porch { max-width: 28rem; padding-top: 12vh }
.porch .brand { display: flex; gap: .5rem; align-items: center; justify-content: center; font: 600 1.75rem var(--font-heading) }
.sign-in { width: 100% }
.signed-out { visibility: hidden }
.sign-in-again { width: 26rem; border: 0; background: none; box-shadow: none }
.sign-in-again[open] { display: grid; gap: 1rem }
.sign-in-again > .row { order: -1 }
.sign-in-again::backdrop { background: var(--background) }
