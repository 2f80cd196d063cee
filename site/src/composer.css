form { gap: .8rem }

.tray {
  display: grid;
  align-content: center;
  gap: .5rem;
  min-height: 3.5rem;
  padding: .7rem;
  border-radius: var(--radius);
  background: var(--muted);
}

.picked { display: flex; align-items: center; gap: .4rem; font-size: .85rem }
.picked :global(.treat-icon) { font-size: .65rem }
.send input { flex: 1; min-width: 0 }
.lines { --gap: 0; margin-top: -.5rem }
