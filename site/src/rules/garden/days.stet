// How a day passes, from the opening of the window to the night's report.
part of garden

// The day runs a tick at a time, whether it's watched or skipped.

pub fn Garden.open_window(edit self) {
  claim @last_move is none

  @evening = none
  @last_move = none
  if @clock is none { @clock = 0 }
}

// Lets one tick pass. Night waits until every visitor has gone or been digested.
pub fn Garden.advance(edit self) {
  claim is_one_step(old self, self)
  claim never uses Leaf.touch except [Leaf.advance, Leaf.catch_drop]

  @advance_pots()
  spec dusk = @pots
  now = @clock else return
  if now < day_length {
    @clock = now + 1
  } else if @pots.all(it => (it.plant?.is_ready_for_night() else true)) {
    @end_day()
    prove laws.sill_is_a_tick_later(old @pots, dusk) and laws.sill_is_a_night_later(dusk, @pots)
  }
}

fn Garden.advance_pots(edit self) {
  claim laws.sill_is_a_tick_later(old @pots, @pots)
  claim self == Garden { ..old self, pots: @pots, dice: @dice }

  // Each pot gets the day's own weather, and keeps its lure and its umbrella.
  claim before Pot.advance(_, falling, _) { falling == (old self).rain() }
  claim every number in 0..4 {
    @pots[number] == Pot { ..old @pots[number], plant: @pots[number].plant }
  }

  (season, rain) = (@season(), @rain())
  is_daylight = @clock is some(clock) and clock < day_length
  for number in 0..4 {
    invariant every done in 0..number { laws.pot_is_a_tick_later(old @pots[done], @pots[done]) }
    invariant every later in number..4 { @pots[later] == old @pots[later] }

    if is_daylight {
      @pots[number].admit_insects(season, rain is not none, edit @dice)
    }

    @pots[number].advance(rain, edit @dice)
  }
}

pub fn Garden.run_until_night(edit self) {
  // It does nothing that watching the day wouldn't have done.
  claim any steps: Steps { leads_to(old self, self, steps.count) }
  claim @clock is none

  spec var steps = 0
  while @clock is not none {
    invariant steps >= 0 and leads_to(old self, self, steps)

    @advance()
    spec steps += 1
  }
}

// The night takes no time. It passes on the sill, then any show is judged, and then the frame
// sleeps.

fn Garden.end_day(edit self) {
  proved require @clock is not none
  claim laws.sill_is_a_night_later(old @pots, @pots) and laws.frame_has_slept(old @frame, @frame)
  claim @day == old @day + 1 and @clock is none and not @has_sown_today
  claim @tray == old @tray and keeps_records(old @records, @records)

  var outcomes = List<Outcome>()
  for number in 0..4 {
    invariant every done in 0..number { laws.pot_is_a_night_later(old @pots[done], @pots[done]) }
    invariant every later in number..4 { @pots[later] == old @pots[later] }

    edit host = @pots[number].plant else continue
    outcome = pass_night(edit host)

    // Its umbrella comes down too, so that another plant can have it.
    if outcome.energy <= 0 { @pots[number] = Pot {} }
    outcomes.push(outcome)
  }

  verdict = if seasons.is_show_day(@day) { @hold_show() } else { none }
  naps = @frame.pass_night()
  @evening = Evening { day: @day, outcomes, verdict, naps }
  @day += 1
  @clock = none
  @has_sown_today = false
  @spell = seasons.forecast(@seed, @day)
}

fn pass_night(edit host: Plant) -> Outcome {
  (tally, spent, at_dusk) = (host.today, host.spent(), host.energy())
  new_leaves = host.pass_night_on_sill()
  energy = host.energy()
  (id, name) = (host.seedling.id, host.seedling.name)
  Outcome { id, name, tally, spent, overnight: at_dusk - energy, new_leaves, energy }
}

fn Garden.hold_show(edit self) -> Verdict? {
  season = @season()
  verdict = try @best_entry(season)
  if @records[Int(season)] is some(record) and record.score >= verdict.score { return verdict }
  @records[Int(season)] = verdict
  verdict
}

pub fn Garden.dismiss_evening(edit self) { @evening = none }
