// A close look at one leaf, where it can be tickled.
import icons { Icon }
import ../art/traps
import ../rules/genes { Genes }
import ../rules/hairs
import ../rules/leaf { Leaf }
import ../rules/plant { LeafNumber, Plant }
import ../rules/trap
import ../state/day_clock
import ../state/game
import ../state/lens
import ../words
import ./scope { Scope }

const leaf_names = ["Left", "Middle", "Right"]

pub view Lens() {
  <section class="lens dark" aria-label="The lens">
    if game.garden.pots[lens.watched_pot].plant is some(plant) {
      <Study plant={plant}/>
    } else {
      <p class="nothing">"This pot is empty. Pick a leaf on the sill to put it under the lens."</p>
    }
  </section>
}

view Study(plant: Plant) {
  live leaf = plant.leaves[lens.watched_leaf]
  live genes = plant.seedling.genes

  <header>
    <h2>{plant.seedling.name}</h2>
    <div class="leaves" role="group" aria-label="Leaves">
      for number in 0..3 {
        <LeafButton number={number} snaps_left={plant.leaves[number].trap.snaps_left}/>
      }
    </div>
  </header>
  <CloseUp leaf={@leaf} genes={@genes} key="{plant.seedling.id} {lens.watched_leaf}"/>
  <p class="caption">{words.caption(@leaf)}</p>
  <Scope leaf={@leaf} memory={@genes.memory}/>
  <dl class="reflexes">
    <div><dt>"Memory"</dt><dd>{words.seconds(@genes.memory)}</dd></div>
    <div><dt>"Closes in"</dt><dd>{words.seconds(@genes.closing_time)}</dd></div>
    <div><dt>"A snap costs"</dt><dd>"{@genes.snap_cost()} energy"</dd></div>
  </dl>
  <footer>
    <button class="tickle" disabled={day_clock.is_paused} on.click={game.tickle(lens.middle_hair)}>
      <Icon name={icons.feather}/>
      "Tickle"
    </button>
    <label>
      <input
        type="checkbox"
        role="switch"
        checked={lens.is_following}
        on.change={lens.follow(checked)}
      />
      "Follow insects"
    </label>
  </footer>
}

view LeafButton(number: LeafNumber, snaps_left: Int) {
  <button
    class="plain"
    aria-label="{leaf_names[number]} leaf, {snaps_left.with_noun("snap", "snaps")} left"
    aria-pressed={lens.watched_leaf == number}
    on.click={lens.watch(lens.watched_pot, number)}
  >
    {leaf_names[number]}
    <span class="pips">
      for pip in 0..trap.snaps_per_leaf { <i class.used={pip >= snaps_left}></i> }
    </span>
  </button>
}

// A click on a hair is only a shortcut, since the Tickle button gives the same touch.
view CloseUp(leaf: Leaf, genes: Genes) {
  <svg
    class="close-up"
    class.paused={day_clock.is_paused}
    viewBox="-175 -128 350 262"
    role="img"
    aria-label="The trap, close up"
  >
    <path class="stalk" d="M-5 80Q-6 104-22 134H22Q6 104 5 80Z"/>
    <traps.LiveTrap leaf={leaf} genes={genes}/>
    for hair in 0..6 {
      root = hairs.spot_of(hair, genes)
      squeeze = if leaf.trap.phase == :open { 1.0 } else { 0.6 }
      <circle
        class="hair-target"
        role="presentation"
        data-hair={hair}
        cx={F64(root.x) * squeeze}
        cy={root.y - 6}
        r="21"
        on.click={game.tickle(hair)}
      />
    }
  </svg>
}
