// The report that ends each day.
import fields
import extra/data_table
import widgets/dialog
import ../rules/cold_frame
import ../rules/garden { Evening, Outcome }
import ../rules/plant
import ../state/day_clock
import ../state/game
import ./early_presses { IgnoreEarlyPresses }
import ./shows

data Row {
  id: Int,
  name: Text,
  meals: Int,
  snaps: Int,
  rain_snaps: Int,
  food: Int,
  spent: Int,
  overnight: Int,
  energy: Int,
}

Row is fields.Fields

const columns: List<data_table.Column> = [
  data_table.column("name", "Plant", sortable: false),
  figure("meals", "Meals"),
  figure("snaps", "Snaps"),
  figure("rain_snaps", "Rain snaps"),
  figure("food", "Food"),
  figure("spent", "Spent"),
  figure("overnight", "Overnight"),
  figure("energy", "Energy"),
]

fn figure(field: Str, label: Str) -> data_table.Column {
  data_table.column(field, label, sortable: false, numeric: true)
}

fn row_of(outcome: Outcome) -> Row {
  Row {
    id: outcome.id,
    name: outcome.name,
    meals: outcome.tally.meals,
    snaps: outcome.tally.snaps,
    rain_snaps: outcome.tally.rain_snaps,
    food: outcome.tally.food,
    spent: outcome.spent,
    overnight: outcome.overnight,
    energy: outcome.energy,
  }
}

fn signed(amount: Int) -> Text {
  if amount > 0 { "+{amount}" } else { "{amount}" }
}

pub view EveningReport(evening: Evening, on.breed) {
  live table = data_table.table(evening.outcomes.map(row_of), row => "{row.id}", columns)

  <IgnoreEarlyPresses is_too_early={day_clock.is_report_held}/>
  <dialog.Dialog class="evening" aria-label="Night falls" on.close={game.dismiss_evening()}>
    <h2>"Night falls"</h2>
    if evening.verdict is some(verdict) { <shows.Result verdict={verdict}/> }
    <data_table.Table
      table={@table}
      cards={false}
      label="How each plant did"
      empty="The sill was empty today."
    >
      view cell(row, field) {
        match field {
          "name" => <strong>{row.name}</strong>
          "food" => <span class.gain={row.food > 0}>{signed(row.food)}</span>
          "spent" => <span class.loss={row.spent > 0}>{signed(-row.spent)}</span>
          "overnight" => <span class="loss">{signed(-row.overnight)}</span>
          "energy" => <strong>"{row.energy}"</strong>
          else => "{@table.cell_text(row, field)}"
        }
      }
    </data_table.Table>
    <ul class="night-news">
      for outcome in evening.outcomes key outcome.id {
        if outcome.energy <= 0 {
          <li class="loss">"{outcome.name} ran out of energy, and has died."</li>
        } else if outcome.new_leaves > 0 {
          <li>"{outcome.name} grew {outcome.new_leaves.with_noun("new leaf", "new leaves")}."</li>
        }
      }
      if not evening.naps.is_empty() {
        <li>"{evening.naps.size.with_noun("plant", "plants")} slept in the cold frame."</li>
      }
      for nap in evening.naps key nap.id {
        if nap.energy <= 0 {
          <li class="loss">"{nap.name} ran out of energy in the frame, and has died."</li>
        } else if nap.energy <= cold_frame.low_energy {
          <li class="loss">"{nap.name} has only {nap.energy} energy left in the frame."</li>
        }
      }
    </ul>
    <p class="small-print">
      "The night takes {plant.upkeep} energy, {plant.leaf_cost} more for each new leaf, and anything left over {plant.max_reserve}."
      if not evening.naps.is_empty() { " From a sleeper it takes {plant.frame_upkeep}." }
    </p>
    <footer>
      <button
        on.click={
          on.breed()
          game.dismiss_evening()
        }
      >
        "Go to the nursery"
      </button>
      <button class="primary" autofocus on.click={game.dismiss_evening()}>
        "Back to the sill"
      </button>
    </footer>
  </dialog.Dialog>
}
