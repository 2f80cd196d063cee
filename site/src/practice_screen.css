.origin { grid-column: 1 / -1 }
