// The buttons that run the day, and a line that shows how far it has got and when it will rain.
import icons { Icon }
import ../rules/seasons { Spell, day_length }
import ../rules/ticks { per_second }
import ../state/day_clock
import ../state/game

pub view DayBar() {
  live has_begun = game.garden.clock is not none

  <div class="day-bar">
    <button class="primary play" id="play" on.click={day_clock.play_or_pause()}>
      if not @has_begun {
        <Icon name={icons.sunrise}/>
        "Open the window"
      } else if day_clock.is_paused {
        <Icon name={icons.play}/>
        "Resume"
      } else {
        <Icon name={icons.pause}/>
        "Pause"
      }
    </button>
    <Timeline spell={game.garden.spell} clock={game.garden.clock else 0}/>
    <button class="ghost" aria-pressed={day_clock.is_fast} on.click={day_clock.toggle_speed()}>
      <Icon name={icons.fast_forward}/>
      "Faster"
    </button>
    <button class="ghost" disabled={not @has_begun} on.click={day_clock.skip_to_night()}>
      <Icon name={icons.moon}/>
      "Skip to night"
    </button>
  </div>
}

fn percent_of_day(ticks: Int) -> F64 { F64(ticks) * 100.0 / F64(day_length) }

fn outlook(spell: Spell?, clock: Int) -> Text {
  wet = spell else return "Dry all day"
  if clock < wet.from {
    return "{wet.rain.title} in {(wet.from - clock).ceil_div(per_second)} s"
  }

  if clock < wet.until {
    return "{wet.rain.title} for {(wet.until - clock).ceil_div(per_second)} s more"
  }

  "Dry until night"
}

view Timeline(spell: Spell?, clock: Int) {
  <div class="timeline">
    <span class="outlook">{outlook(spell, clock)}</span>
    <div class="track" aria-hidden="true">
      if spell is some(wet) {
        <div
          class="wet"
          style.left="{percent_of_day(wet.from)}%"
          style.width="{percent_of_day(wet.until - wet.from)}%"
        ></div>
      }
      <div class="now" style.left="{percent_of_day(clock)}%"></div>
    </div>
  </div>
}
