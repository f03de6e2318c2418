// A pot on the sill, with its plant, its lure and its umbrella. The origin is the middle of its
// soil.
import math { pi }
import ../rules/genes { Genes }
import ../rules/leaf { Event, Leaf }
import ../rules/plant { LeafNumber }
import ../rules/pot { Lure, Pot }
import ../rules/ticks { per_second }
import ./traps

pub const umbrella_height = 246

// Each leaf's lean in degrees, and the length of its stalk.
const poses = [(-34, 72), (1, 142), (33, 80)]

pub view Potted(pot: Pot, watched: LeafNumber?, on.pick: LeafNumber) {
  if pot.has_umbrella { <Umbrella/> }
  <ellipse class="shadow" cy="68" rx="56" ry="6"/>
  <ellipse class="soil" rx="50" ry="9"/>
  if pot.plant is some(plant) {
    <path
      class="rosette"
      d="M0 0Q-34-30-70-8Q-34-2 0 0Q36-28 68-4Q36 0 0 0Q-24-26-16-52Q-2-30 0 0Q10-36 24-50Q26-22 0 0Z"
    />
    for number in 0..3 {
      <Stalked
        leaf={plant.leaves[number]}
        genes={plant.seedling.genes}
        number={number}
        is_watched={watched == number}
        on.pick={on.pick(number)}
      />
    }
    for number in 0..3 {
      <Notices
        leaf={plant.leaves[number]}
        number={number}
        snap_cost={plant.seedling.genes.snap_cost()}
      />
    }
  }
  <path class="clay" d="M-47 16L-36 66Q0 73 36 66L47 16Z"/>
  <path class="clay-shade" d="M-47 16L-45 27Q0 37 30 30L22 69L36 66L47 16Z"/>
  <path class="clay-rim" d="M-53 0Q0 13 53 0V18Q0 31-53 18Z"/>
  if pot.lure is some(lure) {
    <g class="lure" transform="translate(76 48)"><Bait lure={lure}/></g>
  }
}

// A click is only a shortcut, since each pot's card and the lens have buttons that pick a leaf.
view Stalked(leaf: Leaf, genes: Genes, number: LeafNumber, is_watched: Bool, on.pick) {
  live length = poses[number].1

  <g
    class="leaf"
    role="presentation"
    data-leaf={number}
    class.spent={leaf.trap.phase == :spent}
    transform="rotate({poses[number].0})"
    on.click={on.pick()}
  >
    <path
      class="stalk"
      d="M-2 4C-3 -{@length / 2} -24 -{@length - 10} -2 -{@length - 4}V-{@length + 6}H2V-{@length - 4}C24 -{@length - 10} 3 -{@length / 2} 2 4Z"
    />
    <path class="stalk-rib" d="M0 0V-{@length}"/>
    <g transform="translate(0 -{@length + 30}) scale(0.33)">
      <circle class="halo" class.watched={is_watched} r="150"/>
      <traps.LiveTrap leaf={leaf} genes={genes}/>
    </g>
  </g>
}

data Notice { text: Text, tone: Literal }

fn notice_of(event: Event, snap_cost: Int) -> Notice? {
  match event {
    :touch(touch) if touch.response == :snapped => if touch.cause == :raindrop {
      Notice { text: "Rain! −{snap_cost}", tone: "wet" }
    } else {
      Notice { text: "Snap −{snap_cost}", tone: "plain" }
    }
    :escape(_) => Notice { text: "Got away", tone: "bad" }
    :slip(_) => Notice { text: "Slipped out", tone: "bad" }
    :meal(insect) => Notice { text: "+{insect.meal} {insect.name}", tone: "good" }
    else => none
  }
}

// The leaf's latest news floats up from it for a moment.
view Notices(leaf: Leaf, number: LeafNumber, snap_cost: Int) {
  live angle = F64(poses[number].0) * pi / 180.0
  live reach = F64(poses[number].1 + 30)
  live latest = leaf.log.last_where(entry => notice_of(entry.event, snap_cost) is not none)

  if @latest is some(entry)
      and leaf.now - entry.at < 2 * per_second
      and notice_of(entry.event, snap_cost) is some(notice) {
    <text
      class="notice {notice.tone}"
      key={entry.number}
      x={@reach * @angle.sin()}
      y={-@reach * @angle.cos() - 42.0}
    >
      {notice.text}
    </text>
  }
}

view Umbrella() {
  <g class="umbrella">
    <path class="pole" d="M-20 0L0-{umbrella_height + 42}"/>
    <g transform="translate(0 -{umbrella_height - 14})">
      <path
        class="canopy"
        d="M-108 0Q-80-48 0-50Q80-48 108 0Q81-12 54 0Q27-12 0 0Q-27-12-54 0Q-81-12-108 0Z"
      />
      <path
        class="stripe"
        d="M0-50Q-44-38-54 0Q-27-12 0 0ZM0-50Q80-48 108 0Q81-12 54 0Q44-38 0-50Z"
      />
    </g>
  </g>
}

pub view LureIcon(lure: Lure) {
  <svg viewBox="-22 -24 44 44" aria-hidden="true"><Bait lure={lure}/></svg>
}

view Bait(lure: Lure) {
  match lure {
    :honey => {
      <rect x="-14" y="-11" width="28" height="29" rx="8" fill="#eba620" stroke="#a96c0c"/>
      <rect x="-12" y="-17" width="24" height="7" rx="2" fill="#8a5a2b"/>
      <path d="M0-3l6 3.5v7L0 11l-6-3.5v-7Z" fill="#fff1c4"/>
    }
    :lantern => {
      <circle cy="2" r="20" fill="#ffe27a" opacity="0.4"/>
      <rect x="-9" y="-9" width="18" height="24" fill="#ffefad" stroke="#4a4136" stroke-width="2"/>
      <path d="M-13-9L0-17 13-9ZM-12 15H12V18H-12Z" fill="#4a4136"/>
      <circle cy="-19" r="3" fill="none" stroke="#4a4136" stroke-width="1.5"/>
      <path d="M0-3Q8 10 0 11Q-8 10 0-3Z" fill="#f08a1d"/>
    }
    :moss => {
      <path d="M-20 18Q-20-4 0-4Q20-4 20 18Z" fill="#8d8a82"/>
      <path
        d="M-19 8q-3-10 6-11q2-9 11-6q9-4 12 5q11 1 9 12q-6 5-11 0q-7 6-13 0q-8 5-14 0Z"
        fill="#4c8a3a"
      />
      <path
        d="M-6-7V-16M3-8L5-19M10-3L14-11"
        stroke="#9a6b2f"
        stroke-width="1.8"
        stroke-linecap="round"
      />
    }
    :apple => {
      <path d="M0-8C-22-18-20 20-4 18H4C20 20 22-18 0-8Z" fill="#c93a30"/>
      <path
        d="M0-7Q0-15 3-19"
        fill="none"
        stroke="#5b3a1e"
        stroke-width="2.2"
        stroke-linecap="round"
      />
      <path d="M3-14Q9-22 16-17Q10-10 3-14Z" fill="#5c9a3c"/>
      <ellipse cx="7" cy="6" rx="5" ry="6" fill="#8a4a22"/>
    }
  }
}
