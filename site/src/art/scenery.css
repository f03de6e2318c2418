.spring { --far: #b5d3b4; --near: #a3cc8e; --hedge: #79ad78; --crown: #f5c4d3 }
.summer { --far: #a2c6ac; --near: #cfd489; --hedge: #6aa070; --crown: #6aa46f }
.autumn { --far: #cdbf9f; --near: #dcb877; --hedge: #ae8a5c; --crown: #dd8548 }

.dawn { --zenith: #a9c8e4; --horizon: #fde3c4; --sun: #fff0bd; --cloud: #fff5ec }
.noon { --zenith: #7dbbe8; --horizon: #e3f3f3; --sun: #fff7c9; --cloud: #ffffff }
.overcast { --zenith: #5f7284; --horizon: #b6c3c8; --sun: #dfe4e000; --cloud: #798897; --shade: 24% }
.dusk { --zenith: #5f5f9c; --horizon: #f8b482; --sun: #ffd592; --cloud: #e6b4b8; --shade: 28% }
.night { --zenith: #10163a; --horizon: #3c4478; --sun: #f1f0e2; --cloud: #4a5280; --shade: 78% }

.outdoors :is(stop, path, circle, g) { transition: stop-color 2s, fill 2s, opacity 2s }
.zenith { stop-color: var(--zenith) }
.horizon { stop-color: var(--horizon) }
.sun circle { fill: var(--sun) }
.cloud { fill: var(--cloud); opacity: 0.85 }
.stars { fill: #fff }
.rain-clouds, .stars { opacity: 0 }
.overcast .rain-clouds, .night .stars { opacity: 1 }
.far-hills { fill: color-mix(in srgb, var(--far), #33415c var(--shade, 0%)) }
.near-hills { fill: color-mix(in srgb, var(--near), #33415c var(--shade, 0%)) }
.hedge { fill: color-mix(in srgb, var(--hedge), #33415c var(--shade, 0%)) }
.crown { fill: color-mix(in srgb, var(--crown), #33415c var(--shade, 0%)) }
.trunk { fill: #8b7663 }

.frame { fill: #f4eddc; fill-rule: evenodd; stroke: #d9cdb2 }
.sill-top { fill: #d9b382 }
.sill-edge { fill: #b58852 }
.glass { fill: #ffffff26; stroke: #f4eddc; stroke-width: 10 }
.glint { fill: #ffffff30 }
.bars { stroke: #f4eddc; stroke-width: 5 }
.casement { transform-origin: 12px 0 }
.open .casement { scale: 0.045 1 }

.rainfall line { stroke: #eef8ff; stroke-opacity: 0.7; stroke-width: 1.6; stroke-linecap: round; stroke-dasharray: 16 124 }
.rainfall.drizzle line { stroke-dasharray: 8 132; animation-duration: 0.6s }
.rainfall.storm line { stroke-dasharray: 26 114; animation-duration: 0.22s }

@media (prefers-reduced-motion: no-preference) {
  .casement { transition: scale 0.9s ease-in-out }
  .rainfall line { animation: fall 0.36s linear infinite }
}

@keyframes fall { to { stroke-dashoffset: -140 } }
