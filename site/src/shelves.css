.shelf { display: grid; grid-template-columns: repeat(3, 1fr); gap: .5rem }

h3 { grid-column: 1 / -1; display: flex; align-items: baseline; gap: .6rem; font-size: .875rem }
h3 small { color: var(--muted-foreground); font: .78rem var(--font-sans) }

.tile {
  container: tile / inline-size;
  position: relative;
  display: grid;
  grid-template: 1fr / 1fr;
  align-items: stretch;
  padding: .55rem;
  border: 1px solid var(--border);
  border-radius: var(--radius);
  background: var(--card);
  color: var(--foreground);
  white-space: normal;
  /* The numbers are worth reading even when it isn't your turn. */
  opacity: 1;
}

.tile:enabled:hover { border-color: var(--primary) }
.tile[aria-pressed=true] { border-color: var(--primary); box-shadow: 0 0 0 1px var(--primary) }
.tile.used-up { border-style: dashed; background: none; filter: grayscale(1); opacity: .7 }

.servings {
  position: absolute;
  inset: -.55rem .5rem auto auto;
  padding: 0 .4rem;
  border: 1px solid var(--border);
  border-radius: 1rem;
  background: var(--card);
  color: var(--muted-foreground);
  font-size: .7rem;
  line-height: 1.4;
}
