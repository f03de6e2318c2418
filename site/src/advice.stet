// The one line of advice that's shown above the sill.
import ./rules/garden { Garden }
import ./rules/plant { Plant, upkeep }
import ./rules/pot { Lure }
import ./rules/shows { Verdict }
import ./words

// `left_out` is a sleeper that there's still time to wake for tonight's show, where it would beat
// the sill. It's slow to find, so the caller keeps it.
pub fn for_now(sill: Garden, left_out: Verdict?) -> Text {
  // It never has the player wake a plant that the night's upkeep would kill, without saying so.
  claim every sleeper in sill.frame.sleepers() {
    if is_meant(sleeper, sill, left_out) and sleeper.exact_energy() <= 3 {
      result.contains("it will starve")
    }
  }

  if left_out is some(best) {
    missed = "{best.entrant.name} would score {best.score} at tonight's show, but is asleep in the cold frame"
    weak = too_weak_to_wake(sill).first_where(it => it.seedling.id == best.entrant.id)
      else return "{missed}. Wake it in the nursery."
    return "{missed} with only {weak.energy()} energy. If you wake it, it must eat before night, or it will starve before the judging."
  }

  plants = sill.pots.filter_map(it => it.plant)
  if plants.is_empty() and not sill.frame.sleepers().is_empty() {
    bare = "The sill is bare, but the cold frame isn't. Wake a sleeper in the nursery, any morning."
    if too_weak_to_wake(sill).is_empty() { return bare }
    return "{bare} If you wake one with {upkeep} energy or less, it must eat before night, or it will starve."
  }

  season = sill.season()
  if sill.clock is some(clock) {
    if sill.spell is some(spell) and clock < spell.until {
      return "A trap can't tell rain from feet. You have two umbrellas, so shelter the plants that are easily fooled."
    }

    return "Pick any leaf to watch it. If an insect has nearly set one off, a tickle will finish the job."
  }

  if plants.is_empty() {
    return "The sill is bare. Wild seed is free in the nursery, each morning."
  }

  has_lure = sill.pots.any(it => it.plant is not none and it.lure is not none)
  if sill.day == 1 and not has_lure and plants.all(it => it.today.snaps == 0) {
    return "A flytrap counts. Tickle one once, and watch its charge fade. Then try two in quick succession."
  }

  if not has_lure {
    lure =
      Lure.all.first_where(it => it.draws == season.quarry) else panic("every quarry has a lure")
    return "Each snap costs energy, and meals pay it back. {season.title} brings {season.quarry.plural}, so set out some {lure.name}."
  }

  if sill.day == 1 { return "Now open the window, and see who comes." }
  show = "The {season.title} Show is {words.show_date(sill.day, season).lower_ascii()}"
  if sill.has_sown_today {
    return "{show}. Check each plant's lure, and open the window."
  }

  "{show}, and wants a plant that catches {season.quarry.plural} and ignores {season.rain.plural}. Breed one in the nursery."
}

// The sleepers that a night on the sill would kill, unless they ate first.
fn too_weak_to_wake(sill: Garden) -> List<Plant> {
  sill.frame.sleepers().filter(it => it.energy() <= upkeep)
}

// Whether the advice is to wake this sleeper, or any that the player likes.
spec fn is_meant(sleeper: Plant, sill: Garden, left_out: Verdict?) -> Bool {
  best = left_out else return sill.pots.all(it => it.plant is none)
  best.entrant.id == sleeper.seedling.id
}
