.shadow { fill: #5b3c1830 }
.soil { fill: #40301f; stroke: #b4613a; stroke-width: 5 }
.clay { fill: #c56d42 }
.clay-shade { fill: #5c230d26 }
.clay-rim { fill: #d67f52 }

.rosette { fill: #47803a }
.leaf { cursor: pointer }
.stalk { fill: #6fae45; stroke: #3f7030; transition: fill 1.5s }
.stalk-rib { stroke: #bcdc7c; stroke-width: 1.5 }
.spent .stalk { fill: #9a8c48; stroke: #62552c }
.halo { fill: transparent; transition: fill 0.2s }
.leaf:hover .halo { fill: #ffffff30 }
.leaf .halo.watched { fill: #ffffff59; stroke: #ffffff; stroke-width: 5 }

.pole { stroke: #6b4a2b; stroke-width: 3; stroke-linecap: round }
.canopy { fill: #2f7792 }
.stripe { fill: #f6efdc }

.notice { font-size: 16px; font-weight: 700; text-anchor: middle; fill: #3b3226; stroke: #fffdf4; stroke-width: 4; stroke-linejoin: round; paint-order: stroke; pointer-events: none }
.notice.wet { fill: #1c6196 }
.notice.bad { fill: #a52a2a }
.notice.good { fill: #1f6e2c; font-size: 19px }

@media (prefers-reduced-motion: no-preference) {
  .notice { animation: float-up 2s ease-out forwards }
}

@keyframes float-up {
  from { translate: 0 12px }
  75% { opacity: 1 }
  to { translate: 0 -10px; opacity: 0 }
}
