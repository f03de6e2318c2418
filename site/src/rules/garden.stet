// The whole game: four pots on a sill, and the days that pass over them.
import ./dice { Dice }
import ./genes { Genes }
import ./hairs { Hair }
import ./plant { LeafNumber, Plant, Seedling, Tally }
import ./pot { Lure, Pot }
import ./seasons { Day, Rain, Season, Spell, day_length }

pub const umbrellas = 2
const founders_energy = 60

pub type PotNumber = Int where 0 <= it < 4
pub type Clock = Int where 0 <= it <= day_length

// How a plant's day and night went. It has starved if `energy` isn't above zero.
pub data Outcome {
  id: Int,
  name: Text,
  tally: Tally,
  spent: Int,
  overnight: Int,
  new_leaves: Int,
  energy: Int,
}

pub data Evening { day: Day, outcomes: List<Outcome> }

pub type Garden {
  pub readonly pots: [Pot; 4],
  pub readonly day: Day = 1,
  // The ticks since the window was opened. In the morning there's none, and nothing comes in.
  pub readonly clock: Clock? = none,
  pub readonly spell: Spell?,
  // The report on the day before, until it has been read.
  pub readonly evening: Evening? = none,
  seed: u32,
  dice: Dice,
}
  claim @pots.count(it => it.has_umbrella) <= umbrellas

// Each founder is a passable start for one of the three seasons.
pub fn Garden.new(seed: u32) -> Garden {
  pots = [
    founder(1, "Audrey", Genes { memory: 55, closing_time: 21, hairs: [34, 52, 44], blush: 80 }),
    founder(2, "Darwin", Genes { memory: 30, closing_time: 15, hairs: [66, 44, 60], blush: 45 }),
    founder(3, "Mabel", Genes { memory: 72, closing_time: 29, hairs: [44, 24, 36], blush: 10 }),
    Pot {},
  ]
  Garden { pots, spell: seasons.forecast(seed, 1), seed, dice: Dice(seed) }
}

fn founder(id: Int, name: Str, inherited: Genes) -> Pot {
  Pot { plant: Plant(Seedling { id, name, genes: inherited }, founders_energy) }
}

pub fn Garden.season(self) -> Season { seasons.season_of(@day) }

// The rain that's falling now.
pub fn Garden.rain(self) -> Rain? {
  (spell, clock) = (try @spell, try @clock)
  if spell.from <= clock < spell.until { spell.rain } else { none }
}

pub fn Garden.set_lure(edit self, number: PotNumber, lure: Lure?) { @pots[number].lure = lure }

// Returns false if there's no umbrella left to put up.
pub fn Garden.toggle_umbrella(edit self, number: PotNumber) -> Bool {
  if not @pots[number].has_umbrella and @pots.count(it => it.has_umbrella) >= umbrellas {
    return false
  }

  @pots[number].has_umbrella = not @pots[number].has_umbrella
  true
}

pub fn Garden.tickle(edit self, number: PotNumber, leaf: LeafNumber, hair: Hair) {
  if edit @pots[number].plant is some(host) { host.tickle(leaf, hair, edit @dice) }
}

pub fn Garden.open_window(edit self) {
  @evening = none
  if @clock is none { @clock = 0 }
}

pub fn Garden.dismiss_evening(edit self) { @evening = none }

// Lets one tick pass. Night waits until every visitor has gone or been digested.
pub fn Garden.advance(edit self) {
  (season, rain) = (@season(), @rain())
  is_daylight = @clock is some(clock) and clock < day_length
  for number in 0..4 {
    if is_daylight {
      @pots[number].admit_insects(season, rain is not none, edit @dice)
    }

    @pots[number].advance(rain, edit @dice)
  }

  now = @clock else return
  if now < day_length {
    @clock = now + 1
  } else if @pots.all(it => (it.plant?.is_settled() else true)) {
    @end_day()
  }
}

pub fn Garden.run_until_night(edit self) {
  while @clock is not none { @advance() }
}

fn Garden.end_day(edit self) {
  var outcomes = List<Outcome>()
  for number in 0..4 {
    edit sleeper = @pots[number].plant else continue
    outcome = pass_night(edit sleeper)

    // Its umbrella comes down too, so that another plant can have it.
    if outcome.energy <= 0 { @pots[number] = Pot {} }
    outcomes.push(outcome)
  }

  @evening = Evening { day: @day, outcomes }
  @day += 1
  @clock = none
  @spell = seasons.forecast(@seed, @day)
}

fn pass_night(edit sleeper: Plant) -> Outcome {
  (tally, spent, at_dusk) = (sleeper.today, sleeper.spent(), sleeper.energy())
  new_leaves = sleeper.sleep()
  energy = sleeper.energy()
  (id, name) = (sleeper.seedling.id, sleeper.seedling.name)
  Outcome { id, name, tally, spent, overnight: at_dusk - energy, new_leaves, energy }
}
