// The card that crosses the two plants that are picked, or sows wild seed.
import icons { Icon }
import ../rules/garden { Refusal }
import ../rules/plant { Seedling, energy_to_flower, flower_cost }
import ../rules/seasons { Season }
import ../state/game

pub view Sowing(parents: List<Seedling>, season: Season, on.sown) {
  live refusal = game.garden.sowing_refusal()

  fn sown() {
    on.sown()
    Window.scroll_into_view("tray")
    Window.focus("tray")
  }

  <section class="sowing" aria-label="Sowing">
    <h3>"Sow six seeds"</h3>
    <p>
      "Each seed takes its memory, its speed and each hair from one parent or the other, and then drifts a little. "
      "A plant needs {energy_to_flower} energy to flower, and spends {flower_cost}."
    </p>
    <p class="muted">
      "The figures come from a hundred imagined visits, and a hundred ten-second spells of rain. "
      "The {season.name} score is {season.quarry.plural} caught, minus times fooled."
    </p>
    <p class="sowing-status" role="status">
      if @refusal is some(why) {
        {why.reason}
      } else if parents.size < 2 {
        {Refusal.needs_two.reason}
      }
    </p>
    <button
      class="primary"
      disabled={@refusal is not none or parents.size < 2}
      on.click={if game.cross(parents) { sown() }}
    >
      <Icon name={icons.flower}/>
      if parents is [first, second] { "Cross {first.name} and {second.name}" } else { "Cross" }
    </button>
    <button disabled={@refusal is not none} on.click={if game.sow_wild() { sown() }}>
      "Sow wild seed instead"
    </button>
  </section>
}
