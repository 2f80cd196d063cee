.secret { --gap: .5rem }
.secret p { font-size: .9rem }
.private { display: flex; align-items: center; gap: .35rem; color: var(--primary-text); font-weight: 600 }

.gauge { position: relative; height: .8rem; overflow: hidden; border-radius: 1rem; background: var(--border) }
.gauge > div { position: absolute; inset-block: 0 }
.filled { border-radius: 1rem; background: var(--primary); transition: width .8s }

.risky {
  inset-inline-end: 0;
  background: repeating-linear-gradient(-45deg, #e9a73a 0 4px, transparent 4px 8px);
}

.forecast { display: flex; flex-wrap: wrap; gap: .35rem }
