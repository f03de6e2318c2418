// The seedlings from the latest sowing, and the questions that are asked when one is kept.
import icons { Icon }
import ../rules/garden { Fate, PotNumber, Refusal, seedling_energy }
import ../rules/plant { Seedling }
import ../rules/seasons { Season }
import ../rules/trial
import ../state/game
import ./bench { Bench, Heading, Moves, RestButton }
import ./pot_picker { PotPicker }
import ./specimen { SpecimenCard }

pub view SeedTray(season: Season) {
  var keeping: Seedling? = none

  live seedlings = game.garden.tray.seedlings
  live best_first = @seedlings.sorted_by(it => -trial.score(it.genes, season))

  <section class="tray" id="tray" tabindex="-1" aria-label="The seed tray">
    <Heading title="The seed tray">
      if not @seedlings.is_empty() {
        <p class="muted">"Best for {season.name} first. The next sowing clears the tray."</p>
      }
    </Heading>
    if @seedlings.is_empty() {
      <p class="bare">"Nothing is growing here. Cross two plants, and see what comes up."</p>
    }
    <Bench>
      for seedling in @best_first {
        <SpecimenCard seedling={seedling} season={season}>
          <Moves>
            <button
              class="small"
              disabled={game.garden.clock is not none}
              on.click={@keeping = seedling}
            >
              <Icon name={icons.sprout}/>
              "Keep {seedling.name}"
            </button>
            <RestButton name={seedling.name} on.rest={game.rest_seedling(seedling)}/>
          </Moves>
        </SpecimenCard>
      }
    </Bench>
    if @keeping is some(seedling) {
      <Keeping seedling={seedling} on.close={@keeping = none}/>
    }
  </section>
}

view Keeping(seedling: Seedling, on.close) {
  // This is an id and not a pot, so that the answer is never applied to another plant.
  var replacing: Int? = none

  fn pot(number: PotNumber, fate: Fate) {
    game.pot_seedling(seedling, number, fate)
    on.close()
  }

  fn choose(number: PotNumber) {
    resident = game.garden.pots[number].plant else return pot(number, :frame)
    @replacing = resident.seedling.id
    Window.scroll_into_view("fate")
    Window.focus("fate")
  }

  <PotPicker
    name={seedling.name}
    hint="It starts with {seedling_energy} energy. You choose where a plant that it replaces goes."
    verb="Replace"
    on.choose={choose(value)}
    on.close={on.close()}
  >
    if @replacing is some(id)
        and game.garden.pot_of(id) is some(number)
        and game.garden.pots[number].plant is some(resident) {
      <FateChoice name={resident.seedling.name} on.choose={pot(number, value)}/>
    }
  </PotPicker>
}

view FateChoice(name: Str, on.choose: Fate) {
  live is_full = game.garden.frame.free_place() is none

  <section class="fate" id="fate" tabindex="-1" aria-label="Where does {name} go?">
    <h3>"Where does {name} go?"</h3>
    <p class="muted">
      if @is_full { "{Refusal.frame_full.reason} " }
      "A plant on the compost is gone for good."
    </p>
    <Moves>
      <button disabled={@is_full} on.click={on.choose(:frame)}>
        <Icon name={icons.snowflake}/>
        "To the cold frame"
      </button>
      <button class="danger" on.click={on.choose(:compost)}>"To the compost"</button>
    </Moves>
  </section>
}
