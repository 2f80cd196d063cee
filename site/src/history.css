.history { grid-area: history; display: grid; gap: .6rem }
ol { display: grid; gap: .4rem; margin: 0; padding: 0; list-style: none }

li {
  max-width: 88%;
  margin: 0;
  padding: .45rem .8rem;
  border: 1px dashed var(--input);
  border-radius: 1rem;
  color: var(--muted-foreground);
  font-size: .9rem;
}

.toddler { justify-self: start; border-end-start-radius: .2rem }
.parent { justify-self: end; border-end-end-radius: .2rem }

.accepted {
  border-color: transparent;
  background: color-mix(in oklab, var(--primary) 14%, var(--background));
  color: var(--foreground);
}

q { font: italic 1rem var(--font-heading) }
