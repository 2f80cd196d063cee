.bedroom {
  display: block;
  width: 100%;
  height: auto;
  border-radius: var(--radius);
  stroke-linecap: round;
  stroke-linejoin: round;
}

.wall { fill: #2b2560; transition: fill 1s }
.asleep .wall { fill: #201b4d }
.wailing .wall { fill: #5c2447 }

.star { fill: #3a3178; stroke: #766cc0; stroke-width: 1.5; transition: fill .8s }
.star.lit { fill: #ffd970; stroke: #fff1bd; filter: drop-shadow(0 0 5px #ffd970aa) }

.face { fill: none; stroke: #3b2118; stroke-width: 3 }
.snore { fill: none; stroke: #fdf6e3; stroke-width: 3 }
.drowsy .toddler { rotate: -10deg }
.asleep .toddler { translate: -10px 18px; rotate: -55deg }
.gleeful .toddler { translate: 8px -16px }

@media (prefers-reduced-motion: no-preference) {
  .toddler { transition: rotate 1s, translate 1s }
  .gleeful .toddler { animation: bounce .35s 12 alternate }
  .wailing .toddler { animation: shake .12s 24 alternate }
  .snore { animation: bounce 1.2s 4 alternate }
}

@keyframes bounce { to { transform: translateY(-10px) } }
@keyframes shake { to { transform: rotate(6deg) } }
