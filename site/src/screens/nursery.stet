// The nursery's screen, where the plants on the sill are compared and picked as parents.
import ../rules/plant { Plant }
import ../rules/seasons { Season }
import ../state/game
import ./bench { Bench, Heading, Moves, RestButton }
import ./floating { UndoOffer }
import ./frame { Frame }
import ./seed_tray { SeedTray }
import ./sowing { Sowing }
import ./specimen { SpecimenCard }

pub view Nursery() {
  var season = game.garden.season()

  // These are plants' ids and not their pots, so a pick never passes to a plant that's potted
  // later.
  var picked: List<Int> = []

  live plants = game.garden.pots.filter_map(pot => pot.plant)
  live parents =
    @plants.filter(it => @picked.has(it.seedling.id) and it.can_flower()).map(it => it.seedling)

  // A third pick takes the place of the first.
  fn toggle(id: Int) {
    @picked.retain(other => @parents.any(it => it.id == other))
    if @picked.has(id) { return @picked.retain(other => other != id) }
    if @picked.size == 2 { _ = @picked.remove(0) }
    @picked.push(id)
  }

  <div class="nursery">
    <Heading title="Your plants">
      <SeasonPicker season={edit @season}/>
    </Heading>
    <Bench>
      for parent in @plants key parent.seedling.id {
        is_picked = @parents.any(it => it.id == parent.seedling.id)
        <SpecimenCard
          seedling={parent.seedling}
          season={@season}
          is_picked={is_picked}
          is_drowsy={parent.is_drowsy}
        >
          <Moves>
            <PickButton parent={parent} is_picked={is_picked} on.pick={toggle(parent.seedling.id)}/>
            <RestButton name={parent.seedling.name} on.rest={game.rest(parent.seedling)}/>
          </Moves>
        </SpecimenCard>
      }
      <Sowing parents={@parents} season={@season} on.sown={@picked = []}/>
    </Bench>
    <SeedTray season={@season}/>
    <Frame season={@season}/>
    <UndoOffer/>
  </div>
}

view SeasonPicker(edit season: Season) {
  <div class="season-picker">
    <span id="judge-for">"Judge for"</span>
    <div class="segmented" role="group" aria-labelledby="judge-for">
      for choice in Season.all {
        <button aria-pressed={@season == choice} on.click={@season = choice}>{choice.title}</button>
      }
    </div>
  </div>
}

view PickButton(parent: Plant, is_picked: Bool, on.pick) {
  <button
    class="small pick"
    aria-label="Pick {parent.seedling.name}"
    aria-pressed={is_picked}
    disabled={not parent.can_flower() or game.garden.sowing_refusal() is not none}
    on.click={on.pick()}
  >
    if parent.is_drowsy {
      "Drowsy"
    } else if not parent.can_flower() {
      "Too weak"
    } else if is_picked {
      "Picked"
    } else {
      "Pick"
    }
    " · {parent.energy()} energy"
  </button>
}
