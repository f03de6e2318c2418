// The main screen: the window, and the controls for the day.
import ../advice
import ../art/plants
import ../art/scenery { Light }
import ../rules/garden { Garden }
import ../rules/seasons { day_length }
import ../rules/shows
import ../state/day_clock
import ../state/game
import ../state/lens
import ./day_bar { DayBar }
import ./lens as lens_view { Lens }
import ./pot_card { PotCard }

const pot_spacing = scenery.width / 4
const soil_level = scenery.sill_top - 66

pub view Sill() {
  task run_clock {
    run while not day_clock.is_paused

    await day_clock.keep_time()
  }

  <div class="sill">
    <section class="window-side" aria-label="The sill">
      <Advice/>
      <DayBar/>
      <Scene/>
      <div class="pot-cards">
        for number in 0..4 {
          <PotCard number={number} pot={game.garden.pots[number]}/>
        }
      </div>
    </section>
    <Lens/>
  </div>
}

view Advice() {
  // The sill changes at every tick, and these seldom do, so the judges' trials aren't run again.
  live season = game.garden.season()
  live awake = game.garden.pots.filter_map(it => it.plant?.seedling)
  live asleep = game.garden.frame.places.filter_map(it => it?.seedling)
  live is_show_morning = game.garden.clock is none and seasons.is_show_day(game.garden.day)
  live left_out = if @is_show_morning {
    shows.best_left_out(@season, @asleep, @awake)
  } else {
    none
  }

  <p class="advice">{advice.for_now(game.garden, @left_out)}</p>
}

fn light_of(garden: Garden) -> Light {
  if garden.evening is not none { return :night }
  clock = garden.clock else return :dawn
  if garden.rain() is not none { return :overcast }
  if clock > day_length * 7 / 8 { :dusk } else { :noon }
}

view Scene() {
  live hour = F64(game.garden.clock else 0) / F64(day_length)

  <svg
    class="scene"
    class.paused={day_clock.is_paused}
    viewBox="0 0 {scenery.width} {scenery.height}"
    role="img"
    aria-label="Four pots on a windowsill"
  >
    <scenery.Outdoors season={game.garden.season()} light={light_of(game.garden)} hour={@hour}/>
    <scenery.Frame is_open={game.garden.clock is not none}/>
    for number in 0..4 {
      pot = game.garden.pots[number]
      center = number * pot_spacing + pot_spacing / 2
      if game.garden.rain() is some(rain) {
        depth = if pot.has_umbrella {
          soil_level - plants.umbrella_height
        } else {
          scenery.sill_top
        }
        <scenery.Rainfall rain={rain} center={center} depth={depth}/>
      }
      <g data-pot={number} transform="translate({center} {soil_level})">
        <plants.Potted
          pot={pot}
          watched={if lens.watched_pot == number { lens.watched_leaf } else { none }}
          on.pick={lens.watch(number, value)}
        />
      </g>
    }
  </svg>
}
