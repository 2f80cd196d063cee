.stickers { margin-inline-end: .5rem; color: #e9a73a; font-size: 1.3rem; line-height: 1 }
.row-link { color: var(--primary-text); font-weight: 600 }
.stickers:empty { display: none }
.row-link, .badge { white-space: normal; overflow-wrap: anywhere }
.row b { overflow: hidden; text-overflow: ellipsis }
