// The spec functions that Garden's claims name. laws.stet has those about a leaf, a plant, a pot or
// a night. Don't merge one with the code that it checks, or a slip would change both.
part of garden

// These say where the plants are.

// Positions count through the four pots, and then through the frame's places.
const positions = 4 + frame_places

spec fn plant_at(pots: [Pot; 4], frame: ColdFrame, at: Int) -> Plant? {
  require 0 <= at < positions

  if at < pots.size { pots[at].plant } else { frame.places[at - pots.size] }
}

spec fn is_kept(owned: Plant?, after: Garden) -> Bool {
  earlier = owned else return true
  any at in 0..positions {
    plant_at(after.pots, after.frame, at)?.seedling == earlier.seedling
  }
}

spec fn has_left_the_tray(id: Int, seeds: Tray) -> Bool {
  id < seeds.next_id and seeds.seedlings.all(it => it.id != id)
}

// These say where a plant has come from, and that it gained nothing on the way.

spec fn is_accounted_for(later: Plant, before: Garden, is_overnight: Bool) -> Bool {
  was_planted(later, before, is_overnight)
    or (before.tray.seedlings.has(later.seedling) and is_fresh(later))
}

spec fn was_planted(later: Plant, before: Garden, is_overnight: Bool) -> Bool {
  any at in 0..positions {
    plant_at(before.pots, before.frame, at) is some(earlier)
      and laws.has_gained_nothing(earlier, later, is_overnight)
  }
}

spec fn was_just_composted(later: Plant, before: Garden) -> Bool {
  before.last_move is some(move)
    and move.kind is :compost(earlier)
    and laws.has_gained_nothing(earlier, later, false)
}

// The 25 and the 4 are written out on purpose, so that a proof fails if the code's figures change.
spec fn is_fresh(young: Plant) -> Bool {
  young.exact_energy() == 25
    and not young.is_drowsy
    and every i in 0..3 { young.leaves[i].trap.snaps_left == 4 }
}

// These say what time does.

// A tick has passed for every plant. If that ended the day, so has a night, and it's a morning on
// which nothing has been sown.
spec fn is_one_step(before: Garden, after: Garden) -> Bool {
  if after.day == before.day {
    return laws.sill_is_a_tick_later(before.pots, after.pots)
      and (after.clock is none) == (before.clock is none)
      and after.has_sown_today == before.has_sown_today
      and after.frame == before.frame
  }

  before.clock == day_length
    and after.day == before.day + 1
    and after.clock is none
    and not after.has_sown_today
    and laws.frame_has_slept(before.frame, after.frame)
    and any dusk: [Pot; 4] {
      laws.sill_is_a_tick_later(before.pots, dusk) and laws.sill_is_a_night_later(dusk, after.pots)
    }
}

// A count with no upper limit, which a plain Int in an `any` would have.
spec data Steps { count: Int }

spec fn leads_to(first: Garden, last: Garden, steps: Int) -> Bool {
  if steps <= 0 { return last == first }
  any before: Garden {
    leads_to(first, before, steps - 1) and is_one_step(before, last)
  }
}

spec fn keeps_records(before: [Verdict?; 3], after: [Verdict?; 3]) -> Bool {
  every i in 0..3 {
    if before[i] is some(best) { after[i] is some(later) and later.score >= best.score }
  }
}

// These say what a cross costs.

spec fn energy_in(pot: Pot) -> Int { pot.plant?.exact_energy() else 0 }

spec fn is_same_but_for_energy(before: Pot, after: Pot) -> Bool {
  earlier = before.plant else return after.plant is none
  after.plant is some(later)
    and (later.seedling, later.leaves, later.today, later.is_drowsy)
      == (earlier.seedling, earlier.leaves, earlier.today, earlier.is_drowsy)
}

// These say what a move does to the frame.

spec fn has_room(frame: ColdFrame) -> Bool {
  any place in 0..frame_places { frame.places[place] is none }
}

spec fn is_asleep(id: Int, frame: ColdFrame) -> Bool {
  any place in 0..frame_places { frame.places[place]?.seedling.id == id }
}

// That place now has the newcomer, at rest, and the others are as they were.
spec fn is_refilled(
  before: ColdFrame,
  after: ColdFrame,
  place: cold_frame.Place,
  newcomer: Plant?,
) -> Bool {
  laws.is_put_to_rest(newcomer, after.places[place]) and every other in 0..frame_places {
    other == place or after.places[other] == before.places[other]
  }
}

spec fn has_taken_in(before: ColdFrame, after: ColdFrame, newcomer: Plant?) -> Bool {
  any place in 0..frame_places {
    before.places[place] is none and is_refilled(before, after, place, newcomer)
  }
}

// These say when a move can be undone, and what undoing it does.

spec fn has_way_back(move: FrameMove, pots: [Pot; 4], frame: ColdFrame, seeds: Tray) -> Bool {
  match move.kind {
    :rest(number, _, _) =>
      pots[number].plant is none and frame.places[move.place]?.seedling.name == move.name
    :wake(number) => pots[number].plant?.seedling.name == move.name
    :compost(sleeper) => sleeper.seedling.name == move.name
      and frame.places[move.place] is none
      and has_left_the_tray(sleeper.seedling.id, seeds)
      and every at in 0..positions {
        plant_at(pots, frame, at)?.seedling.id != sleeper.seedling.id
      }
  }
}

// The plant had an umbrella, and other pots have them all.
spec fn lacks_umbrella(move: FrameMove, pots: [Pot; 4]) -> Bool {
  move.kind is :rest(number, _, true)
    and not pots[number].has_umbrella
    and pots.count(it => it.has_umbrella) == umbrellas
}

spec fn is_taken_back(move: FrameMove, before: Garden, after: Garden) -> Bool {
  lying = before.frame.places[move.place]
  match move.kind {
    :rest(number, lure, has_umbrella) => is_repotted(before.pots, after.pots, number, Pot {
      plant: lying,
      lure,
      has_umbrella,
    }) and is_refilled(before.frame, after.frame, move.place, none)
    :wake(number) => {
      left = if lying is none { Pot {} } else { Pot { ..before.pots[number], plant: lying } }
      is_repotted(before.pots, after.pots, number, left)
        and is_refilled(before.frame, after.frame, move.place, before.pots[number].plant)
    }
    :compost(sleeper) =>
      after.pots == before.pots and is_refilled(before.frame, after.frame, move.place, sleeper)
  }
}

spec fn is_repotted(before: [Pot; 4], after: [Pot; 4], number: PotNumber, filled: Pot) -> Bool {
  every other in 0..4 {
    after[other] == (if other == number { filled } else { before[other] })
  }
}
