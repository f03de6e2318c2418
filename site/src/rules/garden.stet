// The whole game: four pots on a sill, a cold frame, and the days that pass over them.
import json { Json }
import ./cold_frame { ColdFrame, Nap }
import ./dice { Dice }
import ./genes { Genes }
import ./hairs { Hair }
import ./laws { frame_places }
import ./leaf { Leaf }
import ./plant { LeafNumber, Plant, Seedling, Tally }
import ./pot { Lure, Pot }
import ./seasons { Day, Rain, Season, Spell, day_length }
import ./shows { Verdict }
import ./tray { Tray }

part garden/specs

pub const umbrellas = 2
const founders_energy = 60
pub const seedling_energy = 25

pub type PotNumber = Int where 0 <= it < 4
pub type Clock = Int where 0 <= it <= day_length

// Where a plant goes when a seedling is potted over it.
pub type Fate = compost | frame

// A move that can be undone: whom it moved, and into or out of which of the frame's places.
pub data FrameMove is Json { name: Text, place: cold_frame.Place, kind: MoveKind }

// Only a composted plant is kept here. Any other is moved back as it now is, since a copy would
// give back the snaps that it has used meanwhile.
pub type MoveKind =
  | rest(number: PotNumber, lure: Lure?, had_umbrella: Bool)
  | wake(number: PotNumber)
  | compost(sleeper: Plant)

pub MoveKind is Json

// How a plant's day and night went. It has starved if `energy` isn't above zero.
pub data Outcome is Json {
  id: Int,
  name: Text,
  tally: Tally,
  spent: Int,
  overnight: Int,
  new_leaves: Int,
  energy: Int,
}

pub data Evening is Json {
  day: Day,
  outcomes: List<Outcome>,
  verdict: Verdict? = none,
  naps: List<Nap> = [],
}

pub table Refusal | reason: Str {
  window_open     | "The window is open. Sowing and potting wait for the morning."
  sown_today      | "You've sown today. There's time for one sowing each morning."
  needs_two       | "Pick two plants to cross."
  too_weak        | "A plant needs more energy to flower."
  no_seedling     | "That seedling has left the tray."
  drowsy          | "A plant that spent last night in the frame can't flower today."
  frame_shut      | "The window is open. The cold frame stays shut until the morning."
  frame_full      | "The cold frame is full."
  no_plant        | "That plant has left the sill."
  no_sleeper      | "That plant has left the frame."
  nothing_to_undo | "That move can no longer be undone."
  no_umbrella     | "That plant had an umbrella, and both are up now. Take one down on the sill first."
}

pub type Garden {
  pub readonly pots: [Pot; 4],
  pub readonly day: Day = 1,
  // The ticks since the window was opened. In the morning there's none, and nothing comes in.
  pub readonly clock: Clock? = none,
  pub readonly spell: Spell?,
  // The report on the day before, until it has been read.
  pub readonly evening: Evening? = none,
  pub readonly tray: Tray,
  pub readonly frame: ColdFrame = ColdFrame(),
  pub readonly has_sown_today: Bool = false,
  // The best result so far at each season's show.
  pub readonly records: [Verdict?; 3] = [none, none, none],
  // The morning's latest move in the nursery, if it can be undone.
  pub readonly last_move: FrameMove? = none,
  seed: u32,
  dice: Dice,
}
  claim @pots.count(it => it.has_umbrella) <= umbrellas
  // A plant on the sill is never in the tray too, from where it could be potted with fresh leaves.
  claim every number in 0..4 {
    if @pots[number].plant is some(host) { has_left_the_tray(host.seedling.id, @tray) }
  }
  // Nor is a sleeper, and no plant is in two pots, in two of the frame's places, or in one of each.
  claim every place in 0..frame_places {
    if @frame.places[place] is some(sleeper) { has_left_the_tray(sleeper.seedling.id, @tray) }
  }
  claim every later in 0..positions {
    if plant_at(@pots, @frame, later) is some(host) {
      every earlier in 0..later {
        plant_at(@pots, @frame, earlier)?.seedling.id != host.seedling.id
      }
    }
  }
  // While a move can be undone it's still morning, and the way back is clear.
  claim if @last_move is some(move) { @clock is none and has_way_back(move, @pots, @frame, @tray) }
  // Only these can change what's in a pot or in the frame, and each says just how.
  claim every pub method except [
    tickle,
    advance,
    run_until_night,
    cross,
    pot_seedling,
    rest,
    wake,
    undo,
  ] {
    every number in 0..4 { @pots[number].plant == old @pots[number].plant }
  }
  claim every pub method except [
    advance,
    run_until_night,
    pot_seedling,
    rest,
    rest_seedling,
    wake,
    compost,
    undo,
  ] { @frame == old @frame }
  // However those change a plant, it gets no snaps back and no energy for nothing. Skipping to
  // night takes many steps, and potting, waking and undoing bring another plant.
  claim every pub method except [run_until_night, pot_seedling, wake, undo] {
    every number in 0..4 {
      laws.gets_nothing_free(old @pots[number], @pots[number], @day > old @day)
    }
  }
  // Nor does it gain by being moved, and a plant that wasn't there before has come from the tray.
  // Undo claims the same, with the compost in place of the tray.
  claim every pub method except [run_until_night, undo] {
    every at in 0..positions {
      if plant_at(@pots, @frame, at) is some(later) {
        is_accounted_for(later, old self, @day > old @day)
      }
    }
  }
  // Only the night and the compost take a plant away, and their own claims say which.
  claim every pub method except [advance, run_until_night, pot_seedling, compost] {
    every at in 0..positions { is_kept(plant_at(old @pots, old @frame, at), self) }
  }
  // Only time ends a day, and only a sowing uses up the morning's.
  claim every pub method except [advance, run_until_night] {
    @day == old @day and (old @clock is none or @clock == old @clock)
  }
  claim every pub method except [advance, run_until_night, sow_wild, cross] {
    @has_sown_today == old @has_sown_today
  }
  // What the player has bred and won isn't lost along the way.
  claim every pub method except [sow_wild, cross, pot_seedling, rest_seedling] {
    @tray == old @tray
  }
  // Only a sowing adds to the tray, so no plant goes back there for fresh leaves.
  claim every pub method except [sow_wild, cross] {
    every waiting in @tray.seedlings { (old @tray.seedlings).has(waiting) }
  }
  claim every pub method { keeps_records(old @records, @records) }
  // Only the nursery's moves and the window change what can be undone, and each says how.
  claim every pub method except [
    sow_wild,
    cross,
    pot_seedling,
    rest_seedling,
    rest,
    wake,
    compost,
    undo,
    open_window,
  ] { @last_move == old @last_move }
  // Nothing can be undone on a later day.
  claim every pub method { @day == old @day or @last_move is none }

pub Garden is Json

// Each founder is a passable start for one of the three seasons.
pub fn Garden.new(seed: u32) -> Garden {
  pots = [
    founder(1, Genes { memory: 55, closing_time: 21, hairs: [34, 52, 44], blush: 80 }),
    founder(2, Genes { memory: 30, closing_time: 15, hairs: [66, 44, 60], blush: 45 }),
    founder(3, Genes { memory: 72, closing_time: 29, hairs: [44, 24, 36], blush: 10 }),
    Pot {},
  ]
  Garden { pots, spell: seasons.forecast(seed, 1), tray: Tray(4), seed, dice: Dice(seed) }
}

fn founder(id: tray.Id, inherited: Genes) -> Pot {
  Pot { plant: Plant(Seedling { id, name: tray.name_for(id), genes: inherited }, founders_energy) }
}

pub fn Garden.season(self) -> Season { seasons.season_of(@day) }

pub fn Garden.pot_of(self, id: Int) -> PotNumber? {
  PotNumber.of(try @pots.find_where(it => it.plant?.seedling.id == id))
}

pub fn Garden.snaps_today(self) -> Int { @pots.sum(it => (it.plant?.today.snaps else 0)) }

pub fn Garden.are_traps_at_rest(self) -> Bool {
  @pots.all(it => (it.plant?.leaves.all(leaf => leaf.trap.is_at_rest()) else true))
}

// The rain that's falling now.
pub fn Garden.rain(self) -> Rain? {
  (spell, clock) = (try @spell, try @clock)
  if spell.from <= clock < spell.until { spell.rain } else { none }
}

pub fn Garden.set_lure(edit self, number: PotNumber, lure: Lure?) { @pots[number].lure = lure }

fn Garden.has_umbrella_for(self, number: PotNumber) -> Bool {
  @pots[number].has_umbrella or @pots.count(it => it.has_umbrella) < umbrellas
}

// Returns false if there's no umbrella left to put up.
pub fn Garden.toggle_umbrella(edit self, number: PotNumber) -> Bool {
  if not @has_umbrella_for(number) { return false }
  @pots[number].has_umbrella = not @pots[number].has_umbrella
  true
}

pub fn Garden.tickle(edit self, number: PotNumber, leaf: LeafNumber, hair: Hair) {
  claim every other in 0..4 { other == number or @pots[other] == old @pots[other] }
  claim if old @pots[number].plant is some(before) {
    @pots[number].plant is some(after) and laws.plant_is_tickled(before, after, leaf)
  } else {
    @pots[number].plant is none
  }

  if edit @pots[number].plant is some(host) { host.tickle(leaf, hair, edit @dice) }
}

pub fn Garden.open_window(edit self) {
  claim @last_move is none

  @evening = none
  @last_move = none
  if @clock is none { @clock = 0 }
}

pub fn Garden.dismiss_evening(edit self) { @evening = none }

// Lets one tick pass. Night waits until every visitor has gone or been digested.
pub fn Garden.advance(edit self) {
  claim is_one_step(old self, self)
  claim never uses Leaf.touch except [Leaf.advance, Leaf.catch_drop]

  @advance_pots()
  spec dusk = @pots
  now = @clock else return
  if now < day_length {
    @clock = now + 1
  } else if @pots.all(it => (it.plant?.is_ready_for_night() else true)) {
    @end_day()
    prove laws.sill_is_a_tick_later(old @pots, dusk) and laws.sill_is_a_night_later(dusk, @pots)
  }
}

fn Garden.advance_pots(edit self) {
  claim laws.sill_is_a_tick_later(old @pots, @pots)
  claim self == Garden { ..old self, pots: @pots, dice: @dice }

  // Each pot gets the day's own weather, and keeps its lure and its umbrella.
  claim before Pot.advance(_, falling, _) { falling == (old self).rain() }
  claim every number in 0..4 {
    @pots[number] == Pot { ..old @pots[number], plant: @pots[number].plant }
  }

  (season, rain) = (@season(), @rain())
  is_daylight = @clock is some(clock) and clock < day_length
  for number in 0..4 {
    invariant every done in 0..number { laws.pot_is_a_tick_later(old @pots[done], @pots[done]) }
    invariant every later in number..4 { @pots[later] == old @pots[later] }

    if is_daylight {
      @pots[number].admit_insects(season, rain is not none, edit @dice)
    }

    @pots[number].advance(rain, edit @dice)
  }
}

pub fn Garden.run_until_night(edit self) {
  // It does nothing that watching the day wouldn't have done.
  claim any steps: Steps { leads_to(old self, self, steps.count) }
  claim @clock is none

  spec var steps = 0
  while @clock is not none {
    invariant steps >= 0 and leads_to(old self, self, steps)

    @advance()
    spec steps += 1
  }
}

fn Garden.end_day(edit self) {
  proved require @clock is not none
  claim laws.sill_is_a_night_later(old @pots, @pots) and laws.frame_has_slept(old @frame, @frame)
  claim @day == old @day + 1 and @clock is none and not @has_sown_today
  claim @tray == old @tray and keeps_records(old @records, @records)

  var outcomes = List<Outcome>()
  for number in 0..4 {
    invariant every done in 0..number { laws.pot_is_a_night_later(old @pots[done], @pots[done]) }
    invariant every later in number..4 { @pots[later] == old @pots[later] }

    edit host = @pots[number].plant else continue
    outcome = pass_night(edit host)

    // Its umbrella comes down too, so that another plant can have it.
    if outcome.energy <= 0 { @pots[number] = Pot {} }
    outcomes.push(outcome)
  }

  verdict = if seasons.is_show_day(@day) { @hold_show() } else { none }
  naps = @frame.pass_night()
  @evening = Evening { day: @day, outcomes, verdict, naps }
  @day += 1
  @clock = none
  @has_sown_today = false
  @spell = seasons.forecast(@seed, @day)
}

// What the judges would say if this season's show were held now.
pub fn Garden.best_entry(self, season: Season) -> Verdict? {
  shows.judge(season, @pots.filter_map(it => it.plant?.seedling))
}

fn Garden.hold_show(edit self) -> Verdict? {
  season = @season()
  verdict = try @best_entry(season)
  if @records[Int(season)] is some(record) and record.score >= verdict.score { return verdict }
  @records[Int(season)] = verdict
  verdict
}

pub fn Garden.has_every_gold(self) -> Bool { @records.all(record => record?.medal() == :gold) }

fn pass_night(edit host: Plant) -> Outcome {
  (tally, spent, at_dusk) = (host.today, host.spent(), host.energy())
  new_leaves = host.pass_night_on_sill()
  energy = host.energy()
  (id, name) = (host.seedling.id, host.seedling.name)
  Outcome { id, name, tally, spent, overnight: at_dusk - energy, new_leaves, energy }
}

// Why nothing can be sown now, if that's so.
pub fn Garden.sowing_refusal(self) -> Refusal? {
  if @clock is not none { :window_open } else if @has_sown_today { :sown_today } else { none }
}

// Wild seed costs nothing, so a sill where everything has died can always start again.
pub fn Garden.sow_wild(edit self) {
  claim succeeds == (old @clock is none and not old @has_sown_today)
  claim if succeeds { @has_sown_today and @tray.seedlings.size == tray.capacity }
  claim if fails { identical(self, old self) } else { @last_move is none }

  if @sowing_refusal() is some(refusal) { fail refusal }
  @tray.sow_wild(edit @dice)
  @has_sown_today = true
  @last_move = none
}

pub fn Garden.cross(edit self, first: PotNumber, second: PotNumber) {
  // A cross that's refused costs nothing, and one that isn't costs each parent one flowering.
  claim if fails { identical(self, old self) } else { @last_move is none }
  claim if succeeds {
    every number in 0..4 {
      paid = if number == first or number == second { plant.flower_cost } else { 0 }
      energy_in(@pots[number]) == energy_in(old @pots[number]) - paid
        and is_same_but_for_energy(old @pots[number], @pots[number])
    }
  }

  // It's refused for these reasons and no others, and the seedlings are those two plants'.
  claim succeeds
    == (old @clock is none
      and not old @has_sown_today
      and first != second
      and energy_in(old @pots[first]) >= plant.energy_to_flower
      and energy_in(old @pots[second]) >= plant.energy_to_flower
      and (old @pots[first]).plant?.is_drowsy == false
      and (old @pots[second]).plant?.is_drowsy == false)
  claim if succeeds {
    @has_sown_today
      and @tray.seedlings.size == tray.capacity
      and @pots[first].plant is some(one)
      and @pots[second].plant is some(other)
      and @tray.seedlings.all(
        it => genes.takes_after(it.genes, one.seedling.genes, other.seedling.genes)
      )
  }

  if @sowing_refusal() is some(refusal) { fail refusal }
  if first == second { fail Refusal.needs_two }
  var mother = @pots[first].plant else fail Refusal.needs_two
  var father = @pots[second].plant else fail Refusal.needs_two
  if mother.is_drowsy or father.is_drowsy { fail Refusal.drowsy }
  if not mother.can_flower() or not father.can_flower() { fail Refusal.too_weak }

  mother.flower()
  father.flower()
  @tray.sow_cross(mother.seedling, father.seedling, edit @dice)
  @pots[first].plant = mother
  @pots[second].plant = father
  @has_sown_today = true
  @last_move = none
}

// `fate` is for whatever was in the pot.
pub fn Garden.pot_seedling(edit self, id: Int, number: PotNumber, fate: Fate) {
  claim every other in 0..4 {
    (succeeds and other == number) or @pots[other] == old @pots[other]
  }

  spec is_resting = fate == :frame and old @pots[number].plant is not none
  claim succeeds
    == (old @clock is none
      and (old @tray.seedlings).any(it => it.id == id)
      and (not is_resting or has_room(old @frame)))
  claim if fails { identical(self, old self) } else { @last_move is none }
  claim if succeeds {
    any seedling in old @tray.seedlings {
      seedling.id == id
        and @pots[number] == Pot { ..old @pots[number], plant: Plant(seedling, seedling_energy) }
    }
  }

  claim if succeeds and is_resting {
    has_taken_in(old @frame, @frame, old @pots[number].plant)
  } else {
    @frame == old @frame
  }

  // The others stay in the tray.
  claim every waiting in old @tray.seedlings {
    (succeeds and waiting.id == id) or @tray.seedlings.has(waiting)
  }

  if @clock is not none { fail Refusal.window_open }
  var place: cold_frame.Place? = none
  if fate == :frame and @pots[number].plant is not none {
    place = @frame.free_place() else fail Refusal.frame_full
  }

  seedling = @tray.lift(id) else fail Refusal.no_seedling
  resident = replace(edit @pots[number].plant, Plant(seedling, seedling_energy))
  if place is some(free) { _ = @frame.exchange(free, resident) }
  @last_move = none
}

// Why nothing can go into the frame or come out of it now, if that's so.
pub fn Garden.frame_refusal(self) -> Refusal? {
  if @clock is not none { :frame_shut } else { none }
}

pub fn Garden.rest(edit self, number: PotNumber) {
  claim succeeds
    == (old @clock is none and has_room(old @frame) and old @pots[number].plant is not none)
  claim if fails { identical(self, old self) }
  claim if succeeds {
    @pots[number] == Pot {} and has_taken_in(old @frame, @frame, old @pots[number].plant)
  }

  claim every other in 0..4 { other == number or @pots[other] == old @pots[other] }
  claim if succeeds {
    @last_move is some(move)
      and move.kind == :rest(number, old @pots[number].lure, old @pots[number].has_umbrella)
      and (old @frame).places[move.place] is none
  }

  if @frame_refusal() is some(refusal) { fail refusal }
  place = @frame.free_place() else fail Refusal.frame_full
  resident = @pots[number].plant else fail Refusal.no_plant
  kind = MoveKind.rest(number, @pots[number].lure, @pots[number].has_umbrella)
  @last_move = FrameMove { name: resident.seedling.name, place, kind }
  _ = @frame.exchange(place, resident)
  @pots[number] = Pot {}
}

pub fn Garden.rest_seedling(edit self, id: Int) {
  claim succeeds
    == (old @clock is none
      and has_room(old @frame)
      and (old @tray.seedlings).any(it => it.id == id))
  claim if fails { identical(self, old self) } else { @last_move is none }
  claim if succeeds {
    any seedling in old @tray.seedlings {
      seedling.id == id and has_taken_in(old @frame, @frame, Plant(seedling, seedling_energy))
    }
  }

  claim every waiting in old @tray.seedlings {
    (succeeds and waiting.id == id) or @tray.seedlings.has(waiting)
  }

  if @frame_refusal() is some(refusal) { fail refusal }
  place = @frame.free_place() else fail Refusal.frame_full
  seedling = @tray.lift(id) else fail Refusal.no_seedling
  _ = @frame.exchange(place, Plant(seedling, seedling_energy))
  @last_move = none
}

// Whatever was in the pot takes the sleeper's place.
pub fn Garden.wake(edit self, id: Int, number: PotNumber) {
  claim succeeds == (old @clock is none and is_asleep(id, old @frame))
  claim if fails { identical(self, old self) }
  claim every other in 0..4 { other == number or @pots[other] == old @pots[other] }
  claim if succeeds {
    @last_move is some(move)
      and move.kind == :wake(number)
      and (old @frame).places[move.place]?.seedling.id == id
      and @pots[number] == Pot { ..old @pots[number], plant: (old @frame).places[move.place] }
      and is_refilled(old @frame, @frame, move.place, old @pots[number].plant)
  }

  if @frame_refusal() is some(refusal) { fail refusal }
  place = @frame.place_of(id) else fail Refusal.no_sleeper
  resident = @pots[number].plant.take()
  sleeper = @frame.exchange(place, resident) else panic("its place was empty")
  @last_move = FrameMove { name: sleeper.seedling.name, place, kind: :wake(number) }
  @pots[number].plant = sleeper
}

pub fn Garden.compost(edit self, id: Int) {
  claim succeeds == (old @clock is none and is_asleep(id, old @frame))
  claim if fails { identical(self, old self) }
  claim if succeeds {
    @last_move is some(move)
      and move.kind is :compost(composted)
      and composted.seedling.id == id
      and (old @frame).places[move.place] == composted
      and is_refilled(old @frame, @frame, move.place, none)
  }

  if @frame_refusal() is some(refusal) { fail refusal }
  place = @frame.place_of(id) else fail Refusal.no_sleeper
  sleeper = @frame.exchange(place, none) else panic("its place was empty")
  @last_move = FrameMove { name: sleeper.seedling.name, place, kind: :compost(sleeper) }
}

pub fn Garden.undo(edit self) {
  claim succeeds == (old @last_move is some(move) and not lacks_umbrella(move, old @pots))
  claim if fails { identical(self, old self) } else { @last_move is none }
  claim if succeeds {
    old @last_move is some(move) and is_taken_back(move, old self, self)
  }

  // It never changes the day, the tray or the rosettes, and no plant gains by it.
  claim self == Garden { ..old self, pots: @pots, frame: @frame, last_move: @last_move }
  claim every at in 0..positions {
    if plant_at(@pots, @frame, at) is some(later) {
      was_planted(later, old self, false) or was_just_composted(later, old self)
    }
  }

  latest = @last_move else fail Refusal.nothing_to_undo
  match latest.kind {
    :rest(number, lure, has_umbrella) => {
      if has_umbrella and not @has_umbrella_for(number) { fail Refusal.no_umbrella }
      @pots[number] = Pot { plant: @frame.exchange(latest.place, none), lure, has_umbrella }
    }
    :wake(number) => {
      woken = @pots[number].plant.take()
      @pots[number].plant = @frame.exchange(latest.place, woken)

      // An umbrella that was left over an empty pot couldn't be taken down.
      if @pots[number].plant is none { @pots[number] = Pot {} }
    }
    :compost(sleeper) => _ = @frame.exchange(latest.place, sleeper)
  }

  @last_move = none
}
