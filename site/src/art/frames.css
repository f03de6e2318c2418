.bays { display: grid; grid-template-columns: repeat(2, minmax(0, 1fr)); gap: 0 0.6rem; user-select: none }
.bays > svg { display: block; width: 100% }

.wall { fill: #74524e }
.mortar { stroke: #94796f; stroke-width: 2 }
.joints { stroke-width: 22; stroke-dasharray: 2 54 }
.eave-shade { fill: #2b233333 }
.straw { fill: #d5b562 }
.stalks { stroke: #f0d98f; stroke-width: 2.5; stroke-linecap: round }
.hollow { fill: #8f7132 }

/* Nothing touches a sleeper, and what last happened to it is old news. */
.sleeper { pointer-events: none }
.sleeper :global(:is(.notice, .ripple)) { display: none }
.snore { fill: none; stroke: #fff; stroke-width: 2.5; stroke-linecap: round; stroke-linejoin: round }

.pane { fill: #a9d6f533 }
.lid-glass { fill: #b4d6e8b0 }
.glint { fill: #ffffff30 }
.frost { fill: #ffffff66 }
.bars { fill: none; stroke: #7f9f94; stroke-width: 6; stroke-linejoin: round }
.paint { fill: #7f9f94; stroke: #5f7f75 }
.props { stroke: #6b4a2b; stroke-width: 5; stroke-linecap: round; opacity: 0 }
.open .props { opacity: 1 }
.open .lid { translate: 0 -19px }

.ground { fill: #5b3c1830 }
.plank { fill: #b58852 }
.plank-top { fill: #d9b382 }
.grain { fill: none; stroke: #5c3a1440; stroke-width: 1.5 }
.nails { stroke: #5b4630; stroke-width: 5; stroke-linecap: round }
.slate { fill: #3d474d; stroke: #d9b382; stroke-width: 2 }
.chalk { font-family: var(--font-heading); font-size: 21px; font-style: italic; text-anchor: middle; fill: #f6f3e8 }

@media (max-width: 38rem) { .bays { grid-template-columns: minmax(0, 1fr) } }
