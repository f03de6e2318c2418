// The main screen: the window, and the controls for the day.
import ../advice
import ../art/plants
import ../art/scenery { Light }
import ../rules/garden { Garden }
import ../rules/seasons { day_length }
import ../state/day_clock
import ../state/game
import ../state/lens
import ./day_bar { DayBar }
import ./lens as lens_view { Lens }
import ./pot_card { PotCard }

const pot_spacing = scenery.width / 4
const soil_level = scenery.sill_top - 66

pub view Sill() {
  task run_clock {
    run while not day_clock.is_paused

    await day_clock.keep_time()
  }

  <div class="sill">
    <section class="window-side" aria-label="The sill">
      <Advice/>
      <DayBar/>
      <Scene/>
      <div class="pot-cards">
        for number in 0..4 {
          <PotCard number={number} pot={game.garden.pots[number]}/>
        }
      </div>
    </section>
    <Lens/>
  </div>
}

view Advice() {
  // These are two values so that the slow one is only worked out when the lineup changes.
  live lineup = advice.lineup_on(game.garden)
  live left_out = @lineup?.left_out()

  <p class="advice">{advice.for_now(game.garden, @left_out)}</p>
}

fn light_of(garden: Garden) -> Light {
  if garden.evening is not none { return :night }
  clock = garden.clock else return :dawn
  if garden.rain() is not none { return :overcast }
  if clock > day_length * 7 / 8 { :dusk } else { :noon }
}

view Scene() {
  live hour = F64(game.garden.clock else 0) / F64(day_length)

  <svg
    class="scene"
    class.paused={day_clock.is_paused}
    viewBox="0 0 {scenery.width} {scenery.height}"
    role="img"
    aria-label="Four pots on a windowsill"
  >
    <scenery.Outdoors season={game.garden.season()} light={light_of(game.garden)} hour={@hour}/>
    <scenery.Frame is_open={game.garden.clock is not none}/>
    for number in 0..4 {
      pot = game.garden.pots[number]
      center = number * pot_spacing + pot_spacing / 2
      if game.garden.rain() is some(rain) {
        depth = if pot.has_umbrella {
          soil_level - plants.umbrella_height
        } else {
          scenery.sill_top
        }
        <scenery.Rainfall rain={rain} center={center} depth={depth}/>
      }
      <g data-pot={number} transform="translate({center} {soil_level})">
        <plants.Potted
          pot={pot}
          watched={if lens.watched_pot == number { lens.watched_leaf } else { none }}
          on.pick={lens.watch(number, value)}
        />
      </g>
    }
  </svg>
}
