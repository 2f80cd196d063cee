.story { --hue: 295 }
.song { --hue: 20 }
.sip { --hue: 225 }

.treat-icon {
  display: inline-grid;
  place-items: center;
  flex: none;
  width: 2.5em;
  height: 2.5em;
  border-radius: 35%;
  background: light-dark(oklch(.93 .05 var(--hue)), oklch(.34 .08 var(--hue)));
  color: light-dark(oklch(.46 .15 var(--hue)), oklch(.87 .08 var(--hue)));
}

.treat-icon :global(svg) { width: 58%; height: 58% }

.treat {
  display: grid;
  grid-template-columns: auto 1fr;
  align-items: center;
  column-gap: .6rem;
  line-height: 1.25;
  text-align: start;
}

.treat .treat-icon { grid-row: span 2 }
.treat small { color: var(--muted-foreground); font-weight: 400 }
.treat b { color: var(--primary-text); white-space: nowrap }

/* A tile on a phone's shelf has no room for the picture beside the words. */
@container tile (width < 9.5rem) {
  .treat { grid-template: auto 1fr auto / 1fr; justify-items: center; gap: .2rem; text-align: center }
  .treat strong { font-size: .8rem }
  .treat small { font-size: .75rem }
  .treat .treat-icon { grid-row: auto }
  .treat b { display: block }
  .dot { display: none }
}
