// The insects. Each is drawn at the origin, facing up, about as wide as its reach.
import math { pi }
import ../rules/insects { Insect, Visitor }

// `squeeze` is how much narrower the trap looks for having closed.
pub view Visiting(visitor: Visitor, squeeze: F64) {
  live spot = visitor.spot()
  live progress = F64(visitor.elapsed) / F64(visitor.duration)
  live heading =
    F64(visitor.to.x - visitor.from.x).atan2(F64(visitor.from.y - visitor.to.y)) * 180.0 / pi
  live opacity = match visitor.activity {
    :arriving => min(1.0, @progress * 3.0)
    :leaving => min(1.0, (1.0 - @progress) * 3.0)
    else => 1.0
  }

  <g
    class="visitor {visitor.activity.name}"
    opacity={@opacity.to_fixed(2)}
    transform="translate({F64(@spot.x) * squeeze} {@spot.y}) rotate({@heading.to_fixed(0)})"
  >
    <Creature insect={visitor.insect}/>
  </g>
}

pub view Specimen(insect: Insect) {
  <svg class="specimen" viewBox="-38 -38 76 76" aria-hidden="true"><Creature insect={insect}/></svg>
}

pub view Creature(insect: Insect) {
  match insect {
    :gnat => <Gnat/>
    :fly => <Fly/>
    :moth => <Moth/>
    :spider => <Spider/>
    :beetle => <Beetle/>
  }
}

view Gnat() {
  <path class="legs thin" d="M-13-11L0-2 13-11M-16 2L0-1 16 2M-11 16L0 0 11 16"/>
  <g class="wings">
    <ellipse class="wing" cx="-7" cy="3" rx="3.5" ry="9" transform="rotate(35 -7 3)"/>
    <ellipse class="wing" cx="7" cy="3" rx="3.5" ry="9" transform="rotate(-35 7 3)"/>
  </g>
  <ellipse cy="2" rx="2.8" ry="9" fill="#3d3630"/>
  <circle cy="-8" r="3" fill="#2a2521"/>
}

view Fly() {
  <path
    class="legs"
    d="M-17-22L-13-11 0-4 13-11 17-22M-24 3L-15-3H15L24 3M-18 23L-14 9 0 0 14 9 18 23"
  />
  <ellipse cy="10" rx="9" ry="13" fill="#1d5560"/>
  <ellipse cy="-5" rx="8.5" ry="8" fill="#1f2f3a"/>
  <g class="wings">
    <ellipse class="wing" cx="-10" cy="11" rx="7" ry="17" transform="rotate(24 -10 11)"/>
    <ellipse class="wing" cx="10" cy="11" rx="7" ry="17" transform="rotate(-24 10 11)"/>
  </g>
  <circle cy="-16" r="6" fill="#1b242b"/>
  <circle cx="-4.5" cy="-17" r="4" fill="#b4402a"/>
  <circle cx="4.5" cy="-17" r="4" fill="#b4402a"/>
}

view Moth() {
  <g class="wings">
    <path d="M0-2L-24 13Q-16 28 0 15Q16 28 24 13Z" fill="#c9ae84" stroke="#6b5338"/>
    <path d="M0-13Q-22-19-34 1Q-24 14 0 5Q24 14 34 1Q22-19 0-13Z" fill="#efe0bf" stroke="#6b5338"/>
    <circle cx="-20" cy="-2" r="4" fill="#8a6a42"/>
    <circle cx="20" cy="-2" r="4" fill="#8a6a42"/>
  </g>
  <path class="legs thin" d="M-12-27Q-3-26 0-15Q3-26 12-27"/>
  <ellipse rx="5" ry="17" fill="#735a3d"/>
}

view Spider() {
  <path
    class="legs"
    d="M-11-30L-13-17 0-5 13-17 11-30M-27-16L-18-14 0-4 18-14 27-16M-29 10L-19-2H19L29 10M-19 29L-18 10 0-2 18 10 19 29"
  />
  <ellipse cy="10" rx="10.5" ry="13" fill="#5a3d2b"/>
  <path d="M0 2V19M-5 8H5" stroke="#f1dcae" stroke-width="2.4" stroke-linecap="round"/>
  <circle cy="-7" r="7" fill="#35241a"/>
}

view Beetle() {
  <path
    class="legs"
    d="M-20-22L-16-12H16L20-22M-27 6L-20-1H20L27 6M-23 27L-20 13H20L23 27M-10-34L-3-24H3L10-34"
  />
  <circle cy="-20" r="6.5" fill="#161a2b"/>
  <ellipse cy="-11" rx="12" ry="8" fill="#222a4a"/>
  <path d="M-16-6H16Q19 26 0 28Q-19 26-16-6Z" fill="#33408a" stroke="#14172a" stroke-width="1.5"/>
  <path d="M0-6V28" stroke="#14172a" stroke-width="1.5"/>
  <path
    d="M-10-1Q-12 10-8 18"
    fill="none"
    stroke="#9db4ff"
    stroke-width="2.5"
    stroke-linecap="round"
  />
}
