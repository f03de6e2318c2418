// Where plants are compared and crossed, and seedlings are chosen.
import icons { Icon }
import widgets/dialog
import ../art/traps
import ../game
import ../rules/garden { PotNumber, Refusal, seedling_energy }
import ../rules/plant { Plant, Seedling, energy_to_flower, flower_cost }
import ../rules/seasons { Season }
import ../rules/trial
import ./specimen { SpecimenCard }

pub view Nursery() {
  var season = game.garden.season()

  // These are plants' ids and not their pots, so a pick never passes to a plant that's potted
  // later.
  var picked: List<Int> = []

  live plants = game.garden.pots.filter_map(pot => pot.plant)
  live parents =
    @plants.filter(it => @picked.has(it.seedling.id) and it.can_flower()).map(it => it.seedling)

  // A third pick takes the place of the first.
  fn toggle(id: Int) {
    @picked.retain(other => @parents.any(it => it.id == other))
    if @picked.has(id) { return @picked.retain(other => other != id) }
    if @picked.size == 2 { _ = @picked.remove(0) }
    @picked.push(id)
  }

  <div class="nursery">
    <header>
      <h2>"Your plants"</h2>
      <SeasonPicker season={edit @season}/>
    </header>
    <div class="bench">
      for parent in @plants key parent.seedling.id {
        is_picked = @parents.any(it => it.id == parent.seedling.id)
        <SpecimenCard seedling={parent.seedling} season={@season} is_picked={is_picked}>
          <PickButton parent={parent} is_picked={is_picked} on.pick={toggle(parent.seedling.id)}/>
        </SpecimenCard>
      }
      <Sowing parents={@parents} season={@season} on.sown={@picked = []}/>
    </div>
    <SeedTray season={@season}/>
  </div>
}

view SeasonPicker(edit season: Season) {
  <div class="season-picker">
    <span id="judge-for">"Judge for"</span>
    <div class="segmented" role="group" aria-labelledby="judge-for">
      for choice in Season.all {
        <button aria-pressed={@season == choice} on.click={@season = choice}>{choice.title}</button>
      }
    </div>
  </div>
}

view PickButton(parent: Plant, is_picked: Bool, on.pick) {
  <button
    class="small pick"
    aria-label="Pick {parent.seedling.name}"
    aria-pressed={is_picked}
    disabled={not parent.can_flower() or game.garden.sowing_refusal() is not none}
    on.click={on.pick()}
  >
    if not parent.can_flower() { "Too weak" } else if is_picked { "Picked" } else { "Pick" }
    " · {parent.energy()} energy"
  </button>
}

view Sowing(parents: List<Seedling>, season: Season, on.sown) {
  live refusal = game.garden.sowing_refusal()

  fn sown() {
    on.sown()
    Window.scroll_into_view("tray")
    Window.focus("tray")
  }

  <section class="sowing" aria-label="Sowing">
    <h3>"Sow six seeds"</h3>
    <p>
      "Each seed takes its memory, its speed and each hair from one parent or the other, and then drifts a little. "
      "A plant needs {energy_to_flower} energy to flower, and spends {flower_cost}."
    </p>
    <p class="muted">
      "The figures come from a hundred imagined visits, and a hundred ten-second spells of rain. "
      "The {season.name} score is {season.quarry.plural} caught, minus times fooled."
    </p>
    <p class="sowing-status" role="status">
      if @refusal is some(why) {
        {why.reason}
      } else if parents.size < 2 {
        {Refusal.needs_two.reason}
      }
    </p>
    <button
      class="primary"
      disabled={@refusal is not none or parents.size < 2}
      on.click={if game.cross(parents) { sown() }}
    >
      <Icon name={icons.flower}/>
      if parents is [first, second] { "Cross {first.name} and {second.name}" } else { "Cross" }
    </button>
    <button disabled={@refusal is not none} on.click={if game.sow_wild() { sown() }}>
      "Sow wild seed instead"
    </button>
  </section>
}

view SeedTray(season: Season) {
  var keeping: Seedling? = none

  live seedlings = game.garden.tray.seedlings
  live best_first = @seedlings.sorted_by(it => -trial.score(it.genes, season))

  <section class="tray" id="tray" tabindex="-1" aria-label="The seed tray">
    <header>
      <h2>"The seed tray"</h2>
      if not @seedlings.is_empty() {
        <p class="muted">"Best for {season.name} first. The next sowing clears the tray."</p>
      }
    </header>
    if @seedlings.is_empty() {
      <p class="bare">"Nothing is growing here. Cross two plants, and see what comes up."</p>
    }
    <div class="bench">
      for seedling in @best_first {
        <SpecimenCard seedling={seedling} season={season}>
          <button
            class="small"
            disabled={game.garden.clock is not none}
            on.click={@keeping = seedling}
          >
            <Icon name={icons.sprout}/>
            "Keep {seedling.name}"
          </button>
        </SpecimenCard>
      }
    </div>
    if @keeping is some(seedling) {
      <PotPicker seedling={seedling} on.close={@keeping = none}/>
    }
  </section>
}

view PotPicker(seedling: Seedling, on.close) {
  fn choose(number: PotNumber) {
    game.pot_seedling(seedling, number)
    on.close()
  }

  <dialog.Dialog class="pot-picker" aria-label="Choose a pot" on.close={on.close()}>
    <h2>"Which pot for {seedling.name}?"</h2>
    <p class="muted">
      "It starts with {seedling_energy} energy. A plant that it replaces is gone for good."
    </p>
    <div class="choices">
      for number in 0..4 {
        if game.garden.pots[number].plant is some(resident) {
          <button class="plain" on.click={choose(number)}>
            <traps.Portrait genes={resident.seedling.genes}/>
            "Replace {resident.seedling.name}"
          </button>
        } else {
          <button class="plain" on.click={choose(number)}>
            <span class="free"><Icon name={icons.plus}/></span>
            "Use empty pot {number + 1}"
          </button>
        }
      }
    </div>
    <footer><button autofocus on.click={on.close()}>"Cancel"</button></footer>
  </dialog.Dialog>
}
