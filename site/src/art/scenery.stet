// The window, and what's outside it. The colors for each season and hour are in scenery.css.
import math { pi }
import ../rules/seasons { Rain, Season }

pub const width = 880
pub const height = 420
pub const sill_top = 392

pub type Light = dawn | noon | overcast | dusk | night

// `hour` runs from 0 at dawn to 1 at dusk.
pub view Outdoors(season: Season, light: Light, hour: F64) {
  <g class="outdoors {season.name} {light.name}">
    <linearGradient id="sky" x2="0" y2="1">
      <stop class="zenith" offset="0"/>
      <stop class="horizon" offset="0.75"/>
    </linearGradient>
    <rect width={width} height={height} fill="url(#sky)"/>
    <g
      class="sun"
      transform="translate({(220.0 + 440.0 * hour).to_fixed(1)} {(130.0 - 72.0 * (pi * hour).sin()).to_fixed(1)})"
    >
      <circle r="52" opacity="0.22"/>
      <circle r="28"/>
    </g>
    <g class="stars">
      for i in 0..36 {
        <circle cx={i * 211 % width} cy={20 + i * i * 17 % 190} r={1.0 + F64(i % 3) * 0.4}/>
      }
    </g>
    <Cloud x={110} y={72} size={0.9}/>
    <Cloud x={730} y={92} size={1.1}/>
    <g class="rain-clouds">
      for i in 0..6 {
        <Cloud x={60 + i * 155} y={46 + i % 2 * 16} size={1.5}/>
      }
    </g>
    <path class="far-hills" d="M0 262Q110 196 250 244T520 232T880 222V420H0Z"/>
    <Tree x={440} y={312} size={0.5}/>
    <Tree x={760} y={292} size={1.0}/>
    <Tree x={812} y={294} size={0.62}/>
    <path class="near-hills" d="M0 306Q170 270 380 302T880 284V420H0Z"/>
    <path
      class="hedge"
      d="M0 356q28-30 60-8q34-32 72-2q36-26 70 0q40-32 80-2q34-24 68 2q40-32 82-2q34-26 70 0q40-30 80 0q36-28 72-2q38-26 74 2q40-30 80-4q36-22 72 6V420H0Z"
    />
  </g>
}

view Cloud(x: Int, y: Int, size: F64) {
  <path
    class="cloud"
    transform="translate({x} {y}) scale({size})"
    d="M-56 14a15 15 0 0 1 4-30a22 22 0 0 1 36-12a26 26 0 0 1 46 8a17 17 0 1 1 14 34Z"
  />
}

view Tree(x: Int, y: Int, size: F64) {
  <g transform="translate({x} {y}) scale({size})">
    <path class="trunk" d="M-4 6L-2-50H2L4 6Z"/>
    <path
      class="crown"
      d="M-22-30a19 19 0 0 1-6-35a24 24 0 0 1 28-26a24 24 0 0 1 28 26a19 19 0 0 1-6 35Z"
    />
  </g>
}

// The casements swing back against the frame when the window is open.
pub view Frame(is_open: Bool) {
  <g class="window" class.open={is_open}>
    <Casement/>
    <g transform="translate({width} 0) scale(-1 1)"><Casement/></g>
    <path class="frame" d="M0 0H880V420H0ZM12 12V372H868V12Z"/>
    <path class="sill-top" d="M12 372H868L880 384V404H0V384Z"/>
    <rect class="sill-edge" y="404" width={width} height="16"/>
  </g>
}

view Casement() {
  <g class="casement">
    <rect class="glass" x="17" y="17" width="418" height="350"/>
    <path class="glint" d="M60 140L160 40H196L96 140ZM112 140L212 40H222L122 140Z"/>
    <path class="bars" d="M226 17V367M17 150H435"/>
  </g>
}

// The rain over one pot, which falls as far as `depth`.
pub view Rainfall(rain: Rain, center: Int, depth: Int) {
  live count = 700 / rain.drop_gap

  <g class="rainfall {rain.name}">
    for i in 0..@count {
      x = center - 104 + i * 208 / @count + i * 7 % 9
      <line x1={x + 4} y1={-(i * 53 + center) % 140} x2={x} y2={depth}/>
    }
  </g>
}
