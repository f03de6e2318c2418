// The cold frame, with a card for each sleeper.
import icons { Icon }
import ../art/frames
import ../rules/cold_frame
import ../rules/plant { Plant, Seedling }
import ../rules/seasons { Season }
import ../state/game
import ./bench { Bench, Heading, Moves }
import ./pot_picker { PotPicker }
import ./specimen { SpecimenCard }

pub view Frame(season: Season) {
  var waking: Seedling? = none

  live sleepers = game.garden.frame.sleepers()

  <section class="cold-frame" aria-label="The cold frame">
    <Heading title="The cold frame">
      <p class="muted frame-status">
        "{@sleepers.size} of {cold_frame.capacity} asleep. "
        {
          game.garden.frame_refusal()?.reason
            else "Each night takes {plant.frame_upkeep} energy from each."
        }
      </p>
    </Heading>
    <frames.Bays frame={game.garden.frame} is_open={game.garden.frame_refusal() is none}/>
    if @sleepers.is_empty() {
      <p class="muted">"Rest a plant or a seedling here, to keep it for another season."</p>
    }
    <Bench>
      for place in 0..cold_frame.capacity {
        if game.garden.frame.places[place] is some(sleeper) {
          <SleeperCard sleeper={sleeper} season={season} on.wake={@waking = sleeper.seedling}/>
        } else {
          <div class="gap"></div>
        }
      }
    </Bench>
    if @waking is some(sleeper) {
      <PotPicker
        name={sleeper.name}
        hint="A plant that's there takes its place in the frame. The lure and umbrella stay with the pot."
        verb="Swap with"
        on.choose={
          game.wake(sleeper, value)
          @waking = none
        }
        on.close={@waking = none}
      />
    }
  </section>
}

view SleeperCard(sleeper: Plant, season: Season, on.wake) {
  live name = sleeper.seedling.name
  live is_shut = game.garden.frame_refusal() is not none

  <SpecimenCard seedling={sleeper.seedling} season={season} is_drowsy={sleeper.is_drowsy}>
    <dl class="condition">
      <div>
        <dt>"Energy"</dt>
        <dd class.low={sleeper.energy() <= cold_frame.low_energy}>"{sleeper.energy()}"</dd>
      </div>
      <div>
        <dt>"Snaps left"</dt>
        <dd>{sleeper.leaves.map(it => "{it.trap.snaps_left}").join(" · ")}</dd>
      </div>
    </dl>
    <Moves>
      <button
        class="small"
        class.refused={@is_shut}
        aria-label="Wake {@name}"
        on.click={if game.try_frame() { on.wake() }}
      >
        <Icon name={icons.sun}/>
        "Wake"
      </button>
      <button
        class="small"
        class.refused={@is_shut}
        aria-label="Compost {@name}"
        on.click={game.ask_to_compost(sleeper.seedling)}
      >
        "Compost"
      </button>
    </Moves>
  </SpecimenCard>
}
