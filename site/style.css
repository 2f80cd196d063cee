@import "stet/look";

@palette { color: #5b4bc4 }

:root {
  --radius: .8rem;
  --font-heading: ui-serif, "Iowan Old Style", Palatino, Georgia, "Liberation Serif", serif;

  /* A storybook's paper by day, and the nursery's walls by night. */
  --background: light-dark(#fbf7ef, #15122b);
  --card: light-dark(#fff, #1d1939);
  --popover: light-dark(#fff, #241f45);
  --muted: light-dark(#f2eee8, #272248);
  --accent: light-dark(#f0ebf7, #2b2650);
  --secondary: light-dark(#efeaf6, #2c2753);
  --border: light-dark(#e5dfd6, #363060);
}

h2 { font-family: var(--font-heading); font-size: 1.25rem; letter-spacing: 0 }
h1 { letter-spacing: 0 }

/* These are grids, whose gaps space what's in them. */
:where(.board, .duel) :where(p, h2, h3) { margin: 0; max-width: none }

/* A duel's buttons stay beside its heading, even on a phone. */
.duel-header { display: grid; grid-template-columns: minmax(0, 1fr) auto; overflow-wrap: anywhere }

/* One letter of a name can be wider than its column, and is then cut off. */
.shell > main { overflow-x: clip }

/* A question may name someone. */
dialog { overflow-wrap: anywhere }

/* In the top bar, the member's name gives way, and so do the links' pictures. */
.brand { flex: none }
.account, .account > a { flex-wrap: nowrap; flex-shrink: 1; min-width: 0 }
.own-name { max-width: 9rem; overflow: hidden; text-overflow: ellipsis; white-space: nowrap }
@media (48rem < width < 60rem) { .shell > header nav svg { display: none } }

.sign-in { width: 100%; max-width: 24rem; margin-inline: auto }
.signed-out { visibility: hidden }
.sign-in-again { width: 26rem; border: 0; background: none; box-shadow: none }
.sign-in-again[open] { display: grid; gap: 1rem }
.sign-in-again > .row { order: -1 }
.sign-in-again::backdrop { background: var(--background) }
fieldset[name=code] { display: contents }
