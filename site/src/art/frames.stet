// The cold frame, with its sleepers behind the glass. It has two bays, so that a phone can stack
// them.
import ../rules/cold_frame { ColdFrame }
import ../rules/plant { Plant }
import ../rules/pot { Pot }
import ./plants

const per_bay = 3
const spacing = 200

// The lids are propped up while plants can be moved.
pub view Bays(frame: ColdFrame, is_open: Bool) {
  <div class="bays" class.open={is_open} role="img" aria-label="A cold frame with six places">
    for bay in 0..cold_frame.capacity / per_bay {
      <svg viewBox="0 0 600 300" aria-hidden="true">
        <Wall/>
        for column in 0..per_bay {
          place = bay * per_bay + column
          <g data-place={place} transform="translate({column * spacing + spacing / 2} 0)">
            <Bed sleeper={frame.places[place]}/>
          </g>
        }
        <Joinery/>
        for column in 0..per_bay {
          <g transform="translate({column * spacing + spacing / 2} 0)">
            <Label name={frame.places[bay * per_bay + column]?.seedling.name}/>
          </g>
        }
      </svg>
    }
  </div>
}

view Wall() {
  <rect class="wall" x="8" y="52" width="584" height="210"/>
  for row in 0..9 {
    <path class="mortar" d="M8 {74 + row * 22}H592"/>
    <path class="mortar joints" d="M{22 + row % 2 * 28} {63 + row * 22}H592"/>
  }
  <path class="eave-shade" d="M8 52H592V78Q300 66 8 78Z"/>
}

view Bed(sleeper: Plant?) {
  <path
    class="straw"
    d="M-100 262V232Q-76 218-50 226Q-24 214 0 223Q28 214 52 225Q78 217 100 232V262Z"
  />
  if sleeper is some(plant) {
    <g class="sleeper" transform="translate(0 212) scale(0.66)">
      <plants.Potted pot={Pot { plant }} watched={none} on.pick={}/>
    </g>
    <path class="snore" d="M42 108h8l-8 9h8M58 86h12l-12 14h12"/>
  } else {
    <ellipse class="hollow" cy="236" rx="38" ry="8"/>
  }
  for i in 0..14 {
    x = i * 14 - 94 + i * i % 5
    <path class="stalks" d="M{x} {250 - i % 3 * 3}l{i * 7 % 23 - 11} -{10 + i * 5 % 9}"/>
  }
}

view Joinery() {
  <rect class="pane" x="8" y="52" width="584" height="200"/>
  for column in 0..per_bay {
    <g transform="translate({column * spacing} 0)">
      <path class="glint" d="M14 126L80 60H104L14 150ZM14 162L116 60H123L14 169Z"/>
      <path
        class="frost"
        d="M0 250V196q12 4 14 18q12 2 13 15q14 2 19 21ZM200 250V206q-10 3-13 15q-12 2-13 13q-11 2-14 16Z"
      />
    </g>
  }
  <path class="bars" d="M200 56V250M400 56V250"/>
  <path class="props" d="M22 54L34 14M578 54L566 14"/>
  <g class="lid">
    <path class="lid-glass" d="M6 52L40 24H560L594 52Z"/>
    <path class="glint" d="M92 48L130 28H168L134 48ZM420 48L432 28H450L442 48Z"/>
    <path class="bars" d="M200 52L213 24M400 52L387 24M6 52L40 24H560L594 52Z"/>
  </g>
  <path class="paint" d="M2 50H598V250H586V60H14V250H2Z"/>
  <ellipse class="ground" cx="300" cy="294" rx="298" ry="6"/>
  <rect class="plank" y="246" width="600" height="48" rx="3"/>
  <rect class="plank-top" y="246" width="600" height="7" rx="3"/>
  <path class="grain" d="M0 273H600M20 262q60-5 130 0M260 284q80 5 170-1M440 263q60-4 140 1"/>
  for x in [14, 200, 400, 586] { <path class="nails" d="M{x} 262v0M{x} 284v0"/> }
}

view Label(name: Text?) {
  if name is some(written) {
    <rect class="slate" x="-70" y="258" width="140" height="30" rx="5"/>
    <text class="chalk" y="280">{written}</text>
  }
}
