.exits { display: flex; flex-wrap: wrap; justify-content: end }
.no-exit, .claim-warning { grid-column: 1 / -1 }
.claim-warning { display: flex; flex-wrap: wrap; align-items: center; justify-content: space-between; gap: .5rem 1rem }
.claim-warning p { max-width: none; margin: 0 }
