.board {
  display: grid;
  grid-template: "state" "bargaining" "history" / minmax(0, 1fr);
  align-items: start;
  gap: 1rem 1.5rem;
  overflow-wrap: anywhere;
}

@media (width >= 60rem) {
  .board {
    grid-template: "state bargaining" auto "history bargaining" 1fr / minmax(0, 3fr) minmax(0, 5fr);
  }
}

.state { grid-area: state }
.bargaining { grid-area: bargaining; display: grid; gap: .8rem; outline: none }
.stack { --gap: .8rem }

.score { display: flex; flex-wrap: wrap; justify-content: space-between; margin: 0 .25rem }
.score div { display: flex; align-items: baseline; gap: .5rem }
.score dt { color: var(--muted-foreground); font-size: .85rem; font-weight: 400 }
.score dd { margin: 0; font: 700 1.4rem var(--font-heading) }

/* This stays in view, since an answer may come while the person is down among the shelves. */
.turn:where(:not(.sr-only)) {
  position: sticky;
  top: 3.6rem;
  z-index: 1;
  padding: .55rem 1rem;
  border-radius: var(--radius);
  background: var(--secondary);
}

.turn.own { background: light-dark(#fdeeb8, #f0d078); color: #2b2560; font-weight: 600 }

.open-offer { border-color: var(--primary) }
.open-offer q { font: italic 1.1rem var(--font-heading); color: var(--primary-text) }
.open-offer ol { display: flex; flex-wrap: wrap; gap: .6rem; margin: 0; padding: 0; list-style: none }
.open-offer li { display: flex; align-items: center; gap: .6rem; margin: 0 }
.open-offer li:not(:last-child)::after { content: "→" / ""; color: var(--muted-foreground) }
