.home { align-items: start }
.duels { display: grid; gap: .75rem; margin: 0; padding: 0; list-style: none }

.duel {
  display: grid;
  grid-template-columns: min(13rem, 36%) minmax(0, 1fr);
  align-items: center;
  gap: 1rem;
  padding: .75rem;
  color: inherit;
  text-decoration: none;
}

.details { display: grid; justify-items: start; gap: .3rem; overflow-wrap: anywhere }
.duel:hover { background: var(--accent) }
.duel.own-move { border-color: var(--primary) }

/* The outcome goes under the link if there's no room beside it. */
.results li > div { flex-basis: 10rem }
.results .badge { max-width: 100%; white-space: normal; overflow-wrap: anywhere }
