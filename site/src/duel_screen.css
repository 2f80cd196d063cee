.exits { display: flex; flex-wrap: wrap; justify-content: end }
.no-exit { grid-column: 1 / -1 }
