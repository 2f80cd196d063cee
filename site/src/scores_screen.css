/* If a cell is short of room, its stars wrap, and never its number. */
.wins { display: inline-flex; align-items: center }
.wins b, .figure { flex: none; white-space: nowrap }
.stickers { margin-inline-end: .5rem; color: #e9a73a; font-size: 1.3rem; line-height: 1 }
.row-link { color: var(--primary-text); font-weight: 600 }
.stickers:empty { display: none }
.row-link, .badge, .stickers { white-space: normal; overflow-wrap: anywhere }
.row b { overflow: hidden; text-overflow: ellipsis }
