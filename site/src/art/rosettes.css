.rosette { display: block; width: 100% }
.gold { --light: #fbe38a; --mid: #eebb2f; --deep: #a8770c; --ribbon: #b8302f }
.silver { --light: #f1f4f6; --mid: #c3cbd2; --deep: #707c87; --ribbon: #2f6ea5 }
.bronze { --light: #f3cfa9; --mid: #cf8d52; --deep: #84501f; --ribbon: #3c7d45 }
.unwon { --light: var(--card); --mid: var(--muted); --deep: #99968a; --ribbon: var(--muted); opacity: 0.75 }
.ribbon { fill: var(--ribbon); stroke: #0002 }
.pleat { fill: var(--mid); stroke: var(--deep); stroke-width: 0.7 }
.button { fill: var(--light); stroke: var(--deep); stroke-width: 1.5 }
text { fill: var(--deep); font: italic 700 22px var(--font-heading); text-anchor: middle }
