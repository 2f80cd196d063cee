.finale { justify-items: center; align-items: center; padding-block: 2rem; border-color: #e9b73a; text-align: center }
h2 { font-size: 1.9rem; line-height: 1.15 }
ol { display: flex; flex-wrap: wrap; justify-content: center; gap: .35rem; margin: 0; padding: 0; list-style: none }
ol:empty { display: none }
li { margin: 0 }
.finale > :global(:is(button, a)) { place-self: center }
