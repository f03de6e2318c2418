.scope { padding: 0.5rem 0.5rem 0.25rem; border-radius: 8px; background: #08150f }
figcaption { display: flex; justify-content: space-between; padding: 0 0.55rem; font-size: 0.8rem; color: #a9c2ae }
.charge { color: #f4ee8c; font-variant-numeric: tabular-nums }
svg { display: block; width: 100% }

.grid { stroke: #ffffff14 }
.threshold { stroke: #ff8f87; stroke-dasharray: 4 3 }
.threshold-label { fill: #ff9d96; font-size: 10.5px }
.area { fill: #f4ee8c26 }
.trace { fill: none; stroke: #f4ee8c; stroke-width: 1.8; stroke-linejoin: round }
.pen { fill: #fffbd0 }
.drop { fill: #83c9ff }
.feather { fill: #f3e6ff; stroke: #f3e6ff; stroke-linejoin: round }
.bug { fill: #ffb36b; stroke: #ffb36b; stroke-width: 1.2 }
.struggle { stroke: #9fe08a; stroke-width: 3; stroke-linecap: round }
