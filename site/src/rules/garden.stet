// The whole game: four pots on a sill, a cold frame, and the days that pass over them.
import json { Json }
import ./cold_frame { ColdFrame, Nap }
import ./dice { Dice }
import ./genes { Genes }
import ./hairs { Hair }
import ./laws { frame_places }
import ./leaf { Leaf }
import ./plant { LeafNumber, Plant, Seedling, Tally }
import ./pot { Lure, Pot }
import ./seasons { Day, Rain, Season, Spell, day_length }
import ./shows { Verdict }
import ./tray { Tray }

// These files have the rest of Garden's methods, and the spec functions that its claims name.
part garden/days, garden/sowing, garden/moves, garden/specs

pub const umbrellas = 2
const founders_energy = 60
pub const seedling_energy = 25

pub type PotNumber = Int where 0 <= it < 4
pub type Clock = Int where 0 <= it <= day_length

// Where a plant goes when a seedling is potted over it.
pub type Fate = compost | frame

// A move that can be undone: whom it moved, and into or out of which of the frame's places.
pub data FrameMove is Json { name: Text, place: cold_frame.Place, kind: MoveKind }

// Only a composted plant is kept here. Any other is moved back as it now is, since a copy would
// give back the snaps that it has used meanwhile.
pub type MoveKind =
  | rest(number: PotNumber, lure: Lure?, had_umbrella: Bool)
  | wake(number: PotNumber)
  | compost(sleeper: Plant)

pub MoveKind is Json

// How a plant's day and night went. It has starved if `energy` isn't above zero.
pub data Outcome is Json {
  id: Int,
  name: Text,
  tally: Tally,
  spent: Int,
  overnight: Int,
  new_leaves: Int,
  energy: Int,
}

pub data Evening is Json {
  day: Day,
  outcomes: List<Outcome>,
  verdict: Verdict? = none,
  naps: List<Nap> = [],
}

pub table Refusal | reason: Str {
  window_open     | "The window is open. Sowing and potting wait for the morning."
  sown_today      | "You've sown today. There's time for one sowing each morning."
  needs_two       | "Pick two plants to cross."
  too_weak        | "A plant needs more energy to flower."
  no_seedling     | "That seedling has left the tray."
  drowsy          | "A plant that spent last night in the frame can't flower today."
  frame_shut      | "The window is open. The cold frame stays shut until the morning."
  frame_full      | "The cold frame is full."
  no_plant        | "That plant has left the sill."
  no_sleeper      | "That plant has left the frame."
  nothing_to_undo | "That move can no longer be undone."
  no_umbrella     | "That plant had an umbrella, and both are up now. Take one down on the sill first."
}

pub type Garden {
  pub readonly pots: [Pot; 4],
  pub readonly day: Day = 1,
  // The ticks since the window was opened. In the morning there's none, and nothing comes in.
  pub readonly clock: Clock? = none,
  pub readonly spell: Spell?,
  // The report on the day before, until it has been read.
  pub readonly evening: Evening? = none,
  pub readonly tray: Tray,
  pub readonly frame: ColdFrame = ColdFrame(),
  pub readonly has_sown_today: Bool = false,
  // The best result so far at each season's show.
  pub readonly records: [Verdict?; 3] = [none, none, none],
  // The morning's latest move in the nursery, if it can be undone.
  pub readonly last_move: FrameMove? = none,
  seed: u32,
  dice: Dice,
}
  // These first claims hold of every Garden, and are checked when a save is loaded.
  claim @pots.count(it => it.has_umbrella) <= umbrellas
  // A plant on the sill is never in the tray too, from where it could be potted with fresh leaves.
  claim every number in 0..4 {
    if @pots[number].plant is some(host) { has_left_the_tray(host.seedling.id, @tray) }
  }
  // Nor is a sleeper, and no plant is in two pots, in two of the frame's places, or in one of each.
  claim every place in 0..frame_places {
    if @frame.places[place] is some(sleeper) { has_left_the_tray(sleeper.seedling.id, @tray) }
  }
  claim every later in 0..positions {
    if plant_at(@pots, @frame, later) is some(host) {
      every earlier in 0..later {
        plant_at(@pots, @frame, earlier)?.seedling.id != host.seedling.id
      }
    }
  }
  // While a move can be undone it's still morning, and the way back is clear.
  claim if @last_move is some(move) { @clock is none and has_way_back(move, @pots, @frame, @tray) }
  // The rest bind every method, even one that's added later. Only these can change what's in a pot
  // or in the frame, and each says just how.
  claim every pub method except [
    tickle,
    advance,
    run_until_night,
    cross,
    pot_seedling,
    rest,
    wake,
    undo,
  ] {
    every number in 0..4 { @pots[number].plant == old @pots[number].plant }
  }
  claim every pub method except [
    advance,
    run_until_night,
    pot_seedling,
    rest,
    rest_seedling,
    wake,
    compost,
    undo,
  ] { @frame == old @frame }
  // However those change a plant, it gets no snaps back and no energy for nothing. Skipping to
  // night takes many steps, and potting, waking and undoing bring another plant.
  claim every pub method except [run_until_night, pot_seedling, wake, undo] {
    every number in 0..4 {
      laws.gets_nothing_free(old @pots[number], @pots[number], @day > old @day)
    }
  }
  // Nor does it gain by being moved, and a plant that wasn't there before has come from the tray.
  // Undo claims the same, with the compost in place of the tray.
  claim every pub method except [run_until_night, undo] {
    every at in 0..positions {
      if plant_at(@pots, @frame, at) is some(later) {
        is_accounted_for(later, old self, @day > old @day)
      }
    }
  }
  // Only the night and the compost take a plant away, and their own claims say which.
  claim every pub method except [advance, run_until_night, pot_seedling, compost] {
    every at in 0..positions { is_kept(plant_at(old @pots, old @frame, at), self) }
  }
  // Only time ends a day, and only a sowing uses up the morning's.
  claim every pub method except [advance, run_until_night] {
    @day == old @day and (old @clock is none or @clock == old @clock)
  }
  claim every pub method except [advance, run_until_night, sow_wild, cross] {
    @has_sown_today == old @has_sown_today
  }
  // What the player has bred and won isn't lost along the way.
  claim every pub method except [sow_wild, cross, pot_seedling, rest_seedling] {
    @tray == old @tray
  }
  // Only a sowing adds to the tray, so no plant goes back there for fresh leaves.
  claim every pub method except [sow_wild, cross] {
    every waiting in @tray.seedlings { (old @tray.seedlings).has(waiting) }
  }
  claim every pub method { keeps_records(old @records, @records) }
  // Only the nursery's moves and the window change what can be undone, and each says how.
  claim every pub method except [
    sow_wild,
    cross,
    pot_seedling,
    rest_seedling,
    rest,
    wake,
    compost,
    undo,
    open_window,
  ] { @last_move == old @last_move }
  // Nothing can be undone on a later day.
  claim every pub method { @day == old @day or @last_move is none }

pub Garden is Json

// Each founder is a passable start for one of the three seasons.
pub fn Garden.new(seed: u32) -> Garden {
  pots = [
    founder(1, Genes { memory: 55, closing_time: 21, hairs: [34, 52, 44], blush: 80 }),
    founder(2, Genes { memory: 30, closing_time: 15, hairs: [66, 44, 60], blush: 45 }),
    founder(3, Genes { memory: 72, closing_time: 29, hairs: [44, 24, 36], blush: 10 }),
    Pot {},
  ]
  Garden { pots, spell: seasons.forecast(seed, 1), tray: Tray(4), seed, dice: Dice(seed) }
}

fn founder(id: tray.Id, inherited: Genes) -> Pot {
  Pot { plant: Plant(Seedling { id, name: tray.name_for(id), genes: inherited }, founders_energy) }
}

// These only ask about the sill.

pub fn Garden.season(self) -> Season { seasons.season_of(@day) }

pub fn Garden.pot_of(self, id: Int) -> PotNumber? {
  PotNumber.of(try @pots.find_where(it => it.plant?.seedling.id == id))
}

pub fn Garden.snaps_today(self) -> Int { @pots.sum(it => (it.plant?.today.snaps else 0)) }

pub fn Garden.are_traps_at_rest(self) -> Bool {
  @pots.all(it => (it.plant?.leaves.all(leaf => leaf.trap.is_at_rest()) else true))
}

// The rain that's falling now.
pub fn Garden.rain(self) -> Rain? {
  (spell, clock) = (try @spell, try @clock)
  if spell.from <= clock < spell.until { spell.rain } else { none }
}

// What the judges would say if this season's show were held now.
pub fn Garden.best_entry(self, season: Season) -> Verdict? {
  shows.judge(season, @pots.filter_map(it => it.plant?.seedling))
}

pub fn Garden.has_every_gold(self) -> Bool { @records.all(record => record?.medal() == :gold) }

// These are the player's moves on the sill, which can be made at any time of day.

pub fn Garden.set_lure(edit self, number: PotNumber, lure: Lure?) { @pots[number].lure = lure }

fn Garden.has_umbrella_for(self, number: PotNumber) -> Bool {
  @pots[number].has_umbrella or @pots.count(it => it.has_umbrella) < umbrellas
}

// Returns false if there's no umbrella left to put up.
pub fn Garden.toggle_umbrella(edit self, number: PotNumber) -> Bool {
  if not @has_umbrella_for(number) { return false }
  @pots[number].has_umbrella = not @pots[number].has_umbrella
  true
}

pub fn Garden.tickle(edit self, number: PotNumber, leaf: LeafNumber, hair: Hair) {
  claim every other in 0..4 { other == number or @pots[other] == old @pots[other] }
  claim if old @pots[number].plant is some(before) {
    @pots[number].plant is some(after) and laws.plant_is_tickled(before, after, leaf)
  } else {
    @pots[number].plant is none
  }

  if edit @pots[number].plant is some(host) { host.tickle(leaf, hair, edit @dice) }
}
