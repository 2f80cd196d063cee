.welcome { display: grid; align-items: center; gap: 1.5rem 3rem }
@media (width >= 50rem) { .welcome { grid-template-columns: 3fr 2fr } }

h1 { font-size: clamp(1.9rem, 5vw, 3.2rem); font-style: italic; line-height: 1.1 }
.pitch { color: var(--muted-foreground); font-size: 1.1rem }
.aside { text-align: center }
