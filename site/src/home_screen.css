.home { align-items: start }
.duels { display: grid; gap: .75rem; margin: 0; padding: 0; list-style: none }

.duel {
  display: grid;
  grid-template-columns: 1fr auto;
  align-items: start;
  gap: .25rem 1rem;
  color: inherit;
  text-decoration: none;
}

.duel h2 { overflow-wrap: anywhere }
.duel p, .duel small { grid-column: 1 / -1 }
.duel:hover { background: var(--accent) }
.duel.own-move { border-color: var(--primary) }
