// A trap, seen from above. The sill, the lens and the nursery all draw it at different sizes.
import ../rules/genes { Genes }
import ../rules/hairs
import ../rules/insects { Insect }
import ../rules/leaf { Leaf }
import ../rules/ticks { per_second }
import ../rules/trap
import ./creatures
import ./lobes

// The gradients that every trap refers to. The page draws this once.
pub view Paints() {
  <svg class="paints" aria-hidden="true">
    <radialGradient id="lobe-light" gradientUnits="userSpaceOnUse" cx="0" cy="0" r="95">
      <stop offset="0" stop-color="#4a0518" stop-opacity="0.5"/>
      <stop offset="0.55" stop-color="#7a1020" stop-opacity="0.08"/>
      <stop offset="1" stop-color="#ffe9a8" stop-opacity="0.5"/>
    </radialGradient>
  </svg>
}

// An open trap with nothing going on, as a picture of its genes.
pub view Portrait(genes: Genes) {
  <svg class="portrait" viewBox="-140 -126 280 262" aria-hidden="true">
    <path class="stalk" d="M-5 80L-13 136H13L5 80Z"/>
    <Inside genes={genes} fold={0.0} glow={0.0} scars={0}/>
    <Outside fold={0.0}/>
  </svg>
}

// A bare trap, marked with the bands in which an insect puts its feet.
pub view Haunt(insect: Insect) {
  <svg class="portrait" viewBox="-140 -126 280 252" aria-hidden="true">
    <path class="margin pale" d={lobes.outline(1.0) + lobes.outline(-1.0)}/>
    <path class="midrib" d="M0-86V86"/>
    for middle in [-insect.haunt, insect.haunt] {
      <rect
        class="band"
        x={middle - insect.roam}
        y="-56"
        width={insect.roam * 2}
        height="112"
        rx="12"
      />
    }
    <Outside fold={0.0}/>
    <g transform="translate({insect.haunt} 0)"><creatures.Creature insect={insect}/></g>
  </svg>
}

pub view LiveTrap(leaf: Leaf, genes: Genes) {
  live fold = lobes.fold_of(leaf.trap, genes.closing_time)
  live is_held = leaf.visitor?.activity == :caught

  <g class="trap {leaf.trap.phase.name}">
    <Inside
      genes={genes}
      fold={@fold}
      glow={F64(leaf.trap.charge) / F64(trap.threshold)}
      scars={trap.snaps_per_leaf - leaf.trap.snaps_left}
    />
    if not @is_held { <Outside fold={@fold}/> }
    if leaf.visitor is some(visitor) {
      <creatures.Visiting visitor={visitor} squeeze={lobes.width(@fold)}/>
    }
    if @is_held { <Outside fold={@fold}/> }
    for entry in leaf.log {
      if leaf.now - entry.at < per_second { <Ripple event={entry.event} genes={genes}/> }
    }
  </g>
}

const scar_spots = [(66, -58), (-84, 22), (30, 74), (-40, -72)]

view Inside(genes: Genes, fold: F64, glow: F64, scars: Int) {
  live whole = lobes.outline(1.0) + lobes.outline(-1.0)

  <g transform="scale({lobes.width(fold)} 1)">
    <path class="margin" d={@whole}/>
    <g transform="scale(0.89)">
      <path
        class="blush"
        d={@whole}
        fill="hsl({24 - genes.blush * 2 / 5} 72% {70 - genes.blush / 4}%)"
      />
      <path d={@whole} fill="url(#lobe-light)"/>
    </g>
    <path
      class="veins"
      d="M-58-66Q0-38 58-66M-78-36Q0-18 78-36M-84 0H84M-78 36Q0 18 78 36M-58 66Q0 38 58 66"
    />
    <path class="glow" d={@whole} opacity={(glow * 0.75).to_fixed(2)}/>
    <path class="midrib" d="M0-86V90"/>
    for i in 0..scars {
      <ellipse class="scar" cx={scar_spots[i].0} cy={scar_spots[i].1} rx="8" ry="6"/>
    }
    for hair in 0..6 {
      root = hairs.spot_of(hair, genes)
      <g class="hair" transform="translate({root.x} {root.y})">
        <circle r="5.5"/>
        <path d="M-2.4 0L{if root.x < 0 { 4 } else { -4 }}-24L2.4 0Z"/>
      </g>
    }
  </g>
}

view Outside(fold: F64) {
  if fold > 0.0 {
    <path class="shell" d={lobes.shell(fold)}/>
    <path class="shell" d={lobes.shell(fold)} transform="scale(-1 1)"/>
  }
  <path class="teeth" d={lobes.teeth(fold, 0.25)}/>
  <path class="teeth" d={lobes.teeth(fold, 0.75)} transform="scale(-1 1)"/>
}

view Ripple(event: leaf.Event, genes: Genes) {
  match event {
    :splash(spot) => <circle class="ripple splash" cx={spot.x} cy={spot.y} r={leaf.drop_reach}/>
    :touch(touch) if touch.response is :charged | :snapped => {
      root = hairs.spot_of(touch.hair, genes)
      <circle class="ripple spark" cx={root.x} cy={root.y} r="24"/>
    }
    else => {}
  }
}
