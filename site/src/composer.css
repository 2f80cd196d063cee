form { gap: .8rem }

.tray {
  display: grid;
  align-content: center;
  gap: .5rem;
  min-height: 3.5rem;
  padding: .7rem;
  border-radius: var(--radius);
  background: var(--muted);
}

.picked { display: flex; align-items: center; gap: .4rem; font-size: .85rem }
.picked :global(.treat-icon) { font-size: .65rem }
.send input { flex: 1; min-width: 0 }
.cost { flex-basis: 100% }
.lines { --gap: 0; margin-top: -.5rem }

/* Send offer stays in view, above the bar at the bottom. --look-bars includes the top one too. */
@media (width < 60rem) {
  form { display: flex; flex-direction: column; align-items: stretch }

  .send {
    position: sticky;
    bottom: calc(var(--look-bars) - 3.25rem);
    margin-bottom: -.5rem;
    padding-block: .5rem;
    border-top: 1px solid var(--border);
    background: var(--card);
  }

  form :global(.tile) { scroll-margin-bottom: 9rem }
}
