// The field guide: how a trap works, who visits, and the keys.
import widgets/dialog
import widgets/shortcuts
import ../art/traps
import ../keys
import ../rules/cold_frame
import ../rules/garden { seedling_energy }
import ../rules/insects { Insect }
import ../rules/plant
import ../rules/seasons { Season }
import ../rules/trap { microcoulomb }
import ../state/game
import ../words

pub view Guide(on.restart) {
  action ask_to_start_over() {
    skip if running

    detail = "Your plants, seedlings and rosettes will be gone for good."
    if await dialog.confirm(
      "Start a new sill?",
      detail: detail,
      accept: "Start over",
      is_destructive: true,
    ) {
      game.start_over()
      await on.restart()
    }
  }

  <div class="guide">
    <Basics/>
    <FrameNotes/>
    <section>
      <h2>"Who comes to the sill"</h2>
      <p class="muted">
        "The shaded bands show where each one walks. It brushes any hair that its legs reach."
      </p>
      <div class="visitors">
        for insect in Insect.all { <Profile insect={insect}/> }
      </div>
    </section>
    <section>
      <h2>"Keys for the sill"</h2>
      <shortcuts.Sheet class="keys" commands={keys.commands}/>
    </section>
    <footer>
      <p class="muted">"Your sill is saved in this browser as you play."</p>
      <button on.click={ask_to_start_over()}>"Start a new sill"</button>
    </footer>
  </div>
}

view Basics() {
  <section class="basics">
    <div>
      <h2>"Two to close"</h2>
      <p>
        "Each touch on a hair adds {trap.touch_charge / microcoulomb} µC of charge, and the trap snaps above {trap.threshold / microcoulomb}. "
        "The charge halves in a time that's called the plant's memory, so a second touch has to come within it. "
        "A foot, a raindrop and a feather all count the same."
      </p>
    </div>
    <div>
      <h2>"Three more to digest"</h2>
      <p>
        "A shut trap waits for {trap.struggles_to_digest} more touches before it spends {plant.digestion_cost} energy on digestion. "
        "If they don't come, it reopens with nothing. "
        "Meal or no meal, a leaf has {trap.snaps_per_leaf} snaps, and then it's worn out."
      </p>
    </div>
    <div>
      <h2>"Lures and umbrellas"</h2>
      <p>
        "A lure brings three times as many of its own insect, and twice as many gnats. "
        "An umbrella keeps off the rain, and everything with wings. Nothing flies while it's raining anyway."
      </p>
    </div>
    <div>
      <h2>"What to breed for"</h2>
      <p>
        "Rain falls at random, and mostly near the rim. A short memory forgets one drop before the next, and deep hairs are seldom hit. "
        "Choose a memory a little longer than your prey's step, hairs where it walks, and no more speed than you need, since a fast snap costs more."
      </p>
    </div>
  </section>
}

view FrameNotes() {
  <section class="basics frame-notes">
    <div>
      <h2>"The cold frame"</h2>
      <p>
        "Up to {cold_frame.capacity} plants can sleep in the nursery's frame until their season comes round. Moves are free, and made in the morning. "
        "Rest a plant, and its pot loses its lure and umbrella. A seedling can go straight in with {seedling_energy} energy, and a plant that you pot over can go in too."
      </p>
    </div>
    <div>
      <h2>"Asleep"</h2>
      <p>
        "A plant goes in with its traps at rest, and gets back nothing that it has used. It can't be tickled, crossed or shown. "
        "Each night takes {plant.frame_upkeep} energy in place of {plant.upkeep}. It grows no leaves, and dies if it's left with nothing, so the night's report warns you from {cold_frame.low_energy} down."
      </p>
    </div>
    <div>
      <h2>"Waking"</h2>
      <p>
        "Wake a sleeper into any pot, and a plant that's there takes its place. Or compost it, to make room. "
        "A plant that spent last night in the frame is drowsy, and can't flower today. It catches, and can be shown, as usual."
      </p>
    </div>
    <div>
      <h2>"Undoing a slip"</h2>
      <p>
        "After you rest a plant from the sill, wake a sleeper or compost one, a button at the foot of the nursery takes back that one move, for free. "
        "It waits until your next move there, or until you open the window, reload or start a new sill. "
        "Snaps that were used meanwhile stay used, and a rested plant that had an umbrella needs one to be free. "
        "There's no redo, and sowing, potting and putting a seedling in the frame can't be undone."
      </p>
    </div>
  </section>
}

table habits(insect: Insect) -> Str {
  :gnat   => "A nuisance. It sets off hairs near the rim, and then slips out between the teeth."
  :fly    => "Sips along the rim in quick darts, and is gone in a blink."
  :moth   => "A rich, jumpy meal that flutters over most of the lobe."
  :spider => "Picks its way down the middle of a lobe."
  :beetle => "Plods along the midrib. Only a long memory can count its steps."
}

view Profile(insect: Insect) {
  live best_season = Season.all.max_by(season => seasons.abundance(season, insect))

  <article class="profile" data-insect={insect.name}>
    <div class="haunt"><traps.Haunt insect={insect}/></div>
    <h3>{insect.name}</h3>
    <p>{habits(insect)}</p>
    <dl>
      <div><dt>"Steps about every"</dt><dd>{words.seconds(insect.pace)}</dd></div>
      <div><dt>"Gets clear in about"</dt><dd>{words.seconds(insect.bolt)}</dd></div>
      <div><dt>"Worth"</dt><dd>"{insect.meal} energy"</dd></div>
      <div><dt>"Commonest in"</dt><dd>{@best_season?.title else ""}</dd></div>
    </dl>
  </article>
}
