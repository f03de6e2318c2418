// Where plants are compared and crossed, seedlings are chosen, and the cold frame stands.
import icons { Icon }
import ../art/frames
import ../rules/cold_frame
import ../rules/garden { Fate, PotNumber, Refusal, seedling_energy }
import ../rules/plant { Plant, Seedling, energy_to_flower, flower_cost }
import ../rules/seasons { Season }
import ../rules/trial
import ../state/game
import ../words
import ./floating { UndoOffer }
import ./pot_picker { PotPicker }
import ./specimen { SpecimenCard }

pub view Nursery() {
  var season = game.garden.season()

  // These are plants' ids and not their pots, so a pick never passes to a plant that's potted
  // later.
  var picked: List<Int> = []

  live plants = game.garden.pots.filter_map(pot => pot.plant)
  live parents =
    @plants.filter(it => @picked.has(it.seedling.id) and it.can_flower()).map(it => it.seedling)

  // A third pick takes the place of the first.
  fn toggle(id: Int) {
    @picked.retain(other => @parents.any(it => it.id == other))
    if @picked.has(id) { return @picked.retain(other => other != id) }
    if @picked.size == 2 { _ = @picked.remove(0) }
    @picked.push(id)
  }

  <div class="nursery">
    <header>
      <h2>"Your plants"</h2>
      <SeasonPicker season={edit @season}/>
    </header>
    <div class="bench">
      for parent in @plants key parent.seedling.id {
        is_picked = @parents.any(it => it.id == parent.seedling.id)
        <SpecimenCard
          seedling={parent.seedling}
          season={@season}
          is_picked={is_picked}
          is_drowsy={parent.is_drowsy}
        >
          <div class="moves">
            <PickButton parent={parent} is_picked={is_picked} on.pick={toggle(parent.seedling.id)}/>
            <RestButton name={parent.seedling.name} on.rest={game.rest(parent.seedling)}/>
          </div>
        </SpecimenCard>
      }
      <Sowing parents={@parents} season={@season} on.sown={@picked = []}/>
    </div>
    <SeedTray season={@season}/>
    <Frame season={@season}/>
    <UndoOffer/>
  </div>
}

view SeasonPicker(edit season: Season) {
  <div class="season-picker">
    <span id="judge-for">"Judge for"</span>
    <div class="segmented" role="group" aria-labelledby="judge-for">
      for choice in Season.all {
        <button aria-pressed={@season == choice} on.click={@season = choice}>{choice.title}</button>
      }
    </div>
  </div>
}

view PickButton(parent: Plant, is_picked: Bool, on.pick) {
  <button
    class="small pick"
    aria-label="Pick {parent.seedling.name}"
    aria-pressed={is_picked}
    disabled={not parent.can_flower() or game.garden.sowing_refusal() is not none}
    on.click={on.pick()}
  >
    if parent.is_drowsy {
      "Drowsy"
    } else if not parent.can_flower() {
      "Too weak"
    } else if is_picked {
      "Picked"
    } else {
      "Pick"
    }
    " · {parent.energy()} energy"
  </button>
}

view Sowing(parents: List<Seedling>, season: Season, on.sown) {
  live refusal = game.garden.sowing_refusal()

  fn sown() {
    on.sown()
    Window.scroll_into_view("tray")
    Window.focus("tray")
  }

  <section class="sowing" aria-label="Sowing">
    <h3>"Sow six seeds"</h3>
    <p>
      "Each seed takes its memory, its speed and each hair from one parent or the other, and then drifts a little. "
      "A plant needs {energy_to_flower} energy to flower, and spends {flower_cost}."
    </p>
    <p class="muted">
      "The figures come from a hundred imagined visits, and a hundred ten-second spells of rain. "
      "The {season.name} score is {season.quarry.plural} caught, minus times fooled."
    </p>
    <p class="sowing-status" role="status">
      if @refusal is some(why) {
        {why.reason}
      } else if parents.size < 2 {
        {Refusal.needs_two.reason}
      }
    </p>
    <button
      class="primary"
      disabled={@refusal is not none or parents.size < 2}
      on.click={if game.cross(parents) { sown() }}
    >
      <Icon name={icons.flower}/>
      if parents is [first, second] { "Cross {first.name} and {second.name}" } else { "Cross" }
    </button>
    <button disabled={@refusal is not none} on.click={if game.sow_wild() { sown() }}>
      "Sow wild seed instead"
    </button>
  </section>
}

view SeedTray(season: Season) {
  var keeping: Seedling? = none

  live seedlings = game.garden.tray.seedlings
  live best_first = @seedlings.sorted_by(it => -trial.score(it.genes, season))

  <section class="tray" id="tray" tabindex="-1" aria-label="The seed tray">
    <header>
      <h2>"The seed tray"</h2>
      if not @seedlings.is_empty() {
        <p class="muted">"Best for {season.name} first. The next sowing clears the tray."</p>
      }
    </header>
    if @seedlings.is_empty() {
      <p class="bare">"Nothing is growing here. Cross two plants, and see what comes up."</p>
    }
    <div class="bench">
      for seedling in @best_first {
        <SpecimenCard seedling={seedling} season={season}>
          <div class="moves">
            <button
              class="small"
              disabled={game.garden.clock is not none}
              on.click={@keeping = seedling}
            >
              <Icon name={icons.sprout}/>
              "Keep {seedling.name}"
            </button>
            <RestButton name={seedling.name} on.rest={game.rest_seedling(seedling)}/>
          </div>
        </SpecimenCard>
      }
    </div>
    if @keeping is some(seedling) {
      <Keeping seedling={seedling} on.close={@keeping = none}/>
    }
  </section>
}

view Keeping(seedling: Seedling, on.close) {
  // This is an id and not a pot, so that the answer is never applied to another plant.
  var replacing: Int? = none

  fn pot(number: PotNumber, fate: Fate) {
    game.pot_seedling(seedling, number, fate)
    on.close()
  }

  fn choose(number: PotNumber) {
    resident = game.garden.pots[number].plant else return pot(number, :frame)
    @replacing = resident.seedling.id
    Window.scroll_into_view("fate")
    Window.focus("fate")
  }

  <PotPicker
    name={seedling.name}
    hint="It starts with {seedling_energy} energy. You choose where a plant that it replaces goes."
    verb="Replace"
    on.choose={choose(value)}
    on.close={on.close()}
  >
    if @replacing is some(id)
        and game.garden.pot_of(id) is some(number)
        and game.garden.pots[number].plant is some(resident) {
      <FateChoice name={resident.seedling.name} on.choose={pot(number, value)}/>
    }
  </PotPicker>
}

view FateChoice(name: Str, on.choose: Fate) {
  live is_full = game.garden.frame.free_place() is none

  <section class="fate" id="fate" tabindex="-1" aria-label="Where does {name} go?">
    <h3>"Where does {name} go?"</h3>
    <p class="muted">
      if @is_full { "{Refusal.frame_full.reason} " }
      "A plant on the compost is gone for good."
    </p>
    <div class="moves">
      <button disabled={@is_full} on.click={on.choose(:frame)}>
        <Icon name={icons.snowflake}/>
        "To the cold frame"
      </button>
      <button class="danger" on.click={on.choose(:compost)}>"To the compost"</button>
    </div>
  </section>
}

view RestButton(name: Str, on.rest) {
  <button
    class="small"
    class.refused={
      game.garden.frame_refusal() is not none or game.garden.frame.free_place() is none
    }
    aria-label="Rest {name}"
    data-tip="Put it to sleep in the cold frame"
    on.click={on.rest()}
  >
    <Icon name={icons.snowflake}/>
    "Rest"
  </button>
}

view Frame(season: Season) {
  var waking: Seedling? = none

  live sleepers = game.garden.frame.sleepers()

  <section class="cold-frame" aria-label="The cold frame">
    <header>
      <h2>"The cold frame"</h2>
      <p class="muted frame-status">
        "{@sleepers.size} of {cold_frame.capacity} asleep. "
        {
          game.garden.frame_refusal()?.reason
            else "Each night takes {plant.frame_upkeep} energy from each."
        }
      </p>
    </header>
    <frames.Bays frame={game.garden.frame} is_open={game.garden.frame_refusal() is none}/>
    if @sleepers.is_empty() {
      <p class="muted">"Rest a plant or a seedling here, to keep it for another season."</p>
    }
    <div class="bench">
      for place in 0..cold_frame.capacity {
        if game.garden.frame.places[place] is some(sleeper) {
          <SleeperCard sleeper={sleeper} season={season} on.wake={@waking = sleeper.seedling}/>
        } else {
          <div class="gap"></div>
        }
      }
    </div>
    if @waking is some(sleeper) {
      <PotPicker
        name={sleeper.name}
        hint="A plant that's there takes its place in the frame. The lure and umbrella stay with the pot."
        verb="Swap with"
        on.choose={
          game.wake(sleeper, value)
          @waking = none
        }
        on.close={@waking = none}
      />
    }
  </section>
}

view SleeperCard(sleeper: Plant, season: Season, on.wake) {
  live name = sleeper.seedling.name
  live is_shut = game.garden.frame_refusal() is not none

  <SpecimenCard seedling={sleeper.seedling} season={season} is_drowsy={sleeper.is_drowsy}>
    <dl class="condition">
      <div>
        <dt>"Energy"</dt>
        <dd class.low={sleeper.energy() <= cold_frame.low_energy}>"{sleeper.energy()}"</dd>
      </div>
      <div>
        <dt>"Snaps left"</dt>
        <dd>{sleeper.leaves.map(it => "{it.trap.snaps_left}").join(" · ")}</dd>
      </div>
    </dl>
    <div class="moves">
      <button
        class="small"
        class.refused={@is_shut}
        aria-label="Wake {@name}"
        on.click={if game.try_frame() { on.wake() }}
      >
        <Icon name={icons.sun}/>
        "Wake"
      </button>
      <button
        class="small"
        class.refused={@is_shut}
        aria-label="Compost {@name}"
        on.click={game.ask_to_compost(sleeper.seedling)}
      >
        "Compost"
      </button>
    </div>
  </SpecimenCard>
}
