// The label under a pot: how its plant is doing, and its lure and umbrella.
import icons { Icon }
import ../art/plants
import ../rules/garden { PotNumber }
import ../rules/plant { Plant, max_reserve }
import ../rules/pot { Lure, Pot }
import ../state/game
import ../state/lens
import ../words

pub view PotCard(number: PotNumber, pot: Pot) {
  <article class="pot-card" class.watched={lens.watched_pot == number} data-card={number}>
    if pot.plant is some(plant) {
      name = plant.seedling.name
      <Health plant={plant} on.pick={lens.watch_pot(number)}/>
      <Lures name={name} chosen={pot.lure} on.choose={game.set_lure(number, value)}/>
      <button
        class="small umbrella"
        aria-label="Umbrella for {name}"
        aria-pressed={pot.has_umbrella}
        data-tip="Keeps off the rain, and everything with wings"
        on.click={game.toggle_umbrella(number)}
      >
        <Icon name={icons.umbrella}/>
        "Umbrella"
      </button>
    } else {
      <p class="vacant">"An empty pot, waiting for a seedling."</p>
    }
  </article>
}

view Health(plant: Plant, on.pick) {
  live energy = plant.energy()
  live is_starving = plant.must_eat_before_night()

  <header>
    <button class="plain name" on.click={on.pick()}>{plant.seedling.name}</button>
    <span class="energy" class.starving={@is_starving}>"{@energy} energy"</span>
  </header>
  <div class="reserve" aria-hidden="true">
    <div style.width="{@energy.clamp(0, max_reserve)}%"></div>
  </div>
  <p class="today" class.starving={@is_starving}>
    if @is_starving {
      "Must eat before night"
    } else if plant.today.snaps == 0 {
      "No snaps yet today"
    } else {
      "{plant.today.meals.with_noun("meal", "meals")} from {plant.today.snaps.with_noun("snap", "snaps")}"
    }
  </p>
  if plant.is_drowsy { <p class="drowsy">{words.drowsy}</p> }
}

// Pressing the lure that's already out puts it away.
view Lures(name: Str, chosen: Lure?, on.choose: Lure?) {
  <div class="lures" role="group" aria-label="Lures for {name}">
    for lure in Lure.all {
      <button
        class="plain"
        aria-label="{lure.title} for {name}"
        aria-pressed={chosen == lure}
        data-tip="{lure.title} draws {lure.draws.plural}"
        on.click={on.choose(if chosen == lure { none } else { lure })}
      >
        <plants.LureIcon lure={lure}/>
      </button>
    }
  </div>
  <p class="luring">
    if chosen is some(lure) { "{lure.title} draws {lure.draws.plural}" } else { "No lure set out" }
  </p>
}
