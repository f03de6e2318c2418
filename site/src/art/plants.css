.shadow { fill: #5b3c1830 }
.soil { fill: #40301f; stroke: #b4613a; stroke-width: 5 }
.clay { fill: #c56d42 }
.clay-shade { fill: #5c230d26 }
.clay-rim { fill: #d67f52 }

.rosette { fill: #47803a }
.leaf { cursor: pointer }
.stalk { fill: #6fae45; stroke: #3f7030; transition: fill 1.5s }
.stalk-rib { stroke: #bcdc7c; stroke-width: 1.5 }
.spent .stalk { fill: #9a8c48; stroke: #62552c }
.halo { fill: transparent; transition: fill 0.2s }
.leaf:hover .halo { fill: #ffffff30 }
.leaf .halo.watched { fill: #ffffff59; stroke: #ffffff; stroke-width: 5 }

.pole { stroke: #6b4a2b; stroke-width: 3; stroke-linecap: round }
.canopy { fill: #2f7792 }
.stripe { fill: #f6efdc }
