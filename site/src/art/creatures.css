.specimen { display: block; width: 100% }
.visitor { pointer-events: none }
.legs { fill: none; stroke: #221a15; stroke-width: 2.2; stroke-linecap: round; stroke-linejoin: round }
.thin { stroke-width: 1.2 }
.wing { fill: #e8f4ff; fill-opacity: 0.7; stroke: #62788a; stroke-width: 0.8 }

@media (prefers-reduced-motion: no-preference) {
  :is(.arriving, .leaving, .bolting) .wings { animation: flutter 70ms infinite alternate }
  .visitor .legs { animation: scuttle 160ms infinite alternate }
}

@keyframes flutter { to { scale: 1.35 0.75 } }
@keyframes scuttle { from { rotate: -4deg } to { rotate: 4deg } }
