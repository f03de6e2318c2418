// The one line of advice that's shown above the sill.
import ./rules/garden { Garden }
import ./rules/plant { Plant, Seedling, upkeep }
import ./rules/pot { Lure }
import ./rules/seasons { Season, Spell }
import ./rules/shows { Verdict }
import ./words

// The plants that could be entered in tonight's show. The sill changes at every tick, and this
// seldom does, so a caller that keeps it needn't run the judges' trials again.
pub data Lineup { season: Season, asleep: List<Seedling>, awake: List<Seedling> }

// There's only one on a show's morning, while there's still time to wake a sleeper.
pub fn lineup_on(sill: Garden) -> Lineup? {
  if sill.clock is not none or not seasons.is_show_day(sill.day) { return none }
  Lineup {
    season: sill.season(),
    asleep: sill.frame.places.filter_map(it => it?.seedling),
    awake: sill.pots.filter_map(it => it.plant?.seedling),
  }
}

// The best sleeper, if it would beat the sill. This is slow.
pub fn Lineup.left_out(self) -> Verdict? { shows.best_left_out(@season, @asleep, @awake) }

// `left_out` is what the sill's lineup gives, if it has one.
pub fn for_now(sill: Garden, left_out: Verdict?) -> Text {
  // It never has the player wake a plant that the night's upkeep would kill, without saying so.
  claim every sleeper in sill.frame.sleepers() {
    if is_meant(sleeper, sill, left_out) and sleeper.exact_energy() <= 3 {
      result.contains("it will starve")
    }
  }

  if left_out is some(best) { return wake_for_the_show(best, sill.frame.sleepers()) }
  is_bare = sill.pots.all(it => it.plant is none)
  if is_bare and not sill.frame.sleepers().is_empty() { return wake_any(sill.frame.sleepers()) }
  if sill.clock is some(clock) { return for_the_day(sill.spell, clock) }
  if is_bare {
    return "The sill is bare. Wild seed is free in the nursery, each morning."
  }

  for_the_morning(sill)
}

// Whether the advice is to wake this sleeper, or any that the player likes.
spec fn is_meant(sleeper: Plant, sill: Garden, left_out: Verdict?) -> Bool {
  best = left_out else return sill.pots.all(it => it.plant is none)
  best.entrant.id == sleeper.seedling.id
}

fn wake_for_the_show(best: Verdict, sleepers: [Plant]) -> Text {
  missed = "{best.entrant.name} would score {best.score} at tonight's show, but is asleep in the cold frame"
  weak = sleepers.first_where(
    it => it.seedling.id == best.entrant.id and it.must_eat_before_night()
  ) else return "{missed}. Wake it in the nursery."
  "{missed} with only {weak.energy()} energy. If you wake it, it must eat before night, or it will starve before the judging."
}

fn wake_any(sleepers: [Plant]) -> Text {
  bare = "The sill is bare, but the cold frame isn't. Wake a sleeper in the nursery, any morning."
  if not sleepers.any(it => it.must_eat_before_night()) { return bare }
  "{bare} If you wake one with {upkeep} energy or less, it must eat before night, or it will starve."
}

fn for_the_day(spell: Spell?, clock: Int) -> Text {
  if spell is some(wet) and clock < wet.until {
    return "A trap can't tell rain from feet. You have two umbrellas, so shelter the plants that are easily fooled."
  }

  "Pick any leaf to watch it. If an insect has nearly set one off, a tickle will finish the job."
}

// It leads a newcomer from a tickle to a lure and the window, and on later days toward the show.
fn for_the_morning(sill: Garden) -> Text {
  season = sill.season()
  has_lure = sill.pots.any(it => it.plant is not none and it.lure is not none)
  if sill.day == 1 and not has_lure and sill.pots.all(it => (it.plant?.today.snaps else 0) == 0) {
    return "A flytrap counts. Tickle one once, and watch its charge fade. Then try two in quick succession."
  }

  if not has_lure {
    lure =
      Lure.all.first_where(it => it.draws == season.quarry) else panic("every quarry has a lure")
    return "Each snap costs energy, and meals pay it back. {season.title} brings {season.quarry.plural}, so set out some {lure.name}."
  }

  if sill.day == 1 { return "Now open the window, and see who comes." }
  show = "The {season.title} Show is {words.show_date(sill.day, season).lower_ascii()}"
  if sill.has_sown_today {
    return "{show}. Check each plant's lure, and open the window."
  }

  "{show}, and wants a plant that catches {season.quarry.plural} and ignores {season.rain.plural}. Breed one in the nursery."
}
