.board {
  display: grid;
  grid-template: "state" "bargaining" "history" / minmax(0, 1fr);
  align-items: start;
  gap: 1rem 1.5rem;
  outline: none;
  overflow-wrap: anywhere;
}

@media (width >= 60rem) {
  .board {
    grid-template: "state bargaining" auto "history bargaining" 1fr / minmax(0, 3fr) minmax(0, 5fr);
  }
}

.state { grid-area: state }
.bargaining { grid-area: bargaining; display: grid; gap: .8rem }
.stack { --gap: .8rem }

/* In one column, the offer comes before the picture, so that it's on the first screen. */
@media (width < 60rem) {
  .board { display: flex; flex-direction: column; align-items: stretch; gap: .8rem }
  .bargaining { display: contents }
  .turn, .vetoes, .open-offer { order: -1 }
}

.score { display: flex; flex-wrap: wrap; justify-content: space-between; margin: 0 .25rem }
.score div { display: flex; align-items: baseline; gap: .5rem }
.score dt { color: var(--muted-foreground); font-size: .85rem; font-weight: 400 }
.score dd { margin: 0; font: 700 1.4rem var(--font-heading) }

/* This stays in view, since an answer may come while the person is down among the shelves. */
.turn:where(:not(.sr-only)) {
  position: sticky;
  top: 3.6rem;
  z-index: 1;
  padding: .55rem 1rem;
  border-radius: var(--radius);
  background: var(--secondary);
}

.turn.own { background: light-dark(#fdeeb8, #f0d078); color: #2b2560; font-weight: 600 }

/* A long name is cut short, so that these take one line on a phone. */
.vetoes { display: grid; grid-template-columns: repeat(2, minmax(0, max-content)); gap: 1.25rem; margin: 0 .25rem; padding: 0; list-style: none }
.vetoes li { display: flex; align-items: center; gap: .4rem; min-width: 0; margin: 0 }
.vetoes .name { overflow: hidden; text-overflow: ellipsis; white-space: nowrap }
.vetoes .badge { flex: none }

/* The margins are room for the bars, the line that says whose turn it is, and the vetoes. */
.open-offer { border-color: var(--primary); scroll-margin-block: 10.5rem 4rem }
.open-offer q { font: italic 1.1rem var(--font-heading); color: var(--primary-text) }
.open-offer ol { display: flex; flex-wrap: wrap; gap: .6rem; margin: 0; padding: 0; list-style: none }
.open-offer li { display: flex; align-items: center; gap: .6rem; margin: 0 }
.open-offer li:not(:last-child)::after { content: "→" / ""; color: var(--muted-foreground) }
