.paints { position: absolute; width: 0; height: 0 }
.portrait { display: block; width: 100% }

.stalk { fill: #6ba543 }
.margin { fill: #a9cf58; stroke: #3f7030; stroke-width: 2.5 }
.pale { fill: #e4efb8 }
.band { fill: #e2574c; opacity: 0.5 }
.veins { fill: none; stroke: #5c0a1c; stroke-opacity: 0.14; stroke-width: 2 }
.glow { fill: #fff38a }
.midrib { stroke: #8dbb4c; stroke-width: 5; stroke-linecap: round }
.scar { fill: #5b3a1a; opacity: 0.65 }
.hair circle { fill: #fff6dc; stroke: #4a0d1c; stroke-width: 2.2 }
.hair path { fill: #3a0815 }
.teeth { fill: #dcea94; stroke: #4f7d33; stroke-width: 1.2; stroke-linejoin: round }

/* A shut trap lets some light through, so that a captive shows as a shadow. */
.shell { fill: #7fb840; fill-opacity: 0.72; fill-rule: evenodd; stroke: #3f7030; stroke-width: 2.5; transition: fill 1.5s }
.digesting .shell { fill: #b9b53c }
.spent .shell { fill: #3b2c22; fill-opacity: 1; stroke: #211812 }
.spent .teeth { fill: #6b5640; stroke: #211812 }

.ripple { transform-box: fill-box; transform-origin: center; opacity: 0; animation: ripple 0.8s ease-out; pointer-events: none }
.splash { fill: #a5dcff; fill-opacity: 0.75; stroke: #eaf8ff; stroke-width: 3 }
.spark { fill: none; stroke: #fffbc2; stroke-width: 6 }

@keyframes ripple {
  from { opacity: 1; scale: 0.4 }
  40% { opacity: 1; scale: 1 }
  to { opacity: 0; scale: 1.15 }
}
