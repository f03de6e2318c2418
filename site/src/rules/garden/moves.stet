// The morning's moves between the tray, the pots, the frame and the compost. Each one's claims say
// when it's refused and just what it changes, and its code comes after them.
part of garden

// Why nothing can go into the frame or come out of it now, if that's so.
pub fn Garden.frame_refusal(self) -> Refusal? {
  if @clock is not none { :frame_shut } else { none }
}

// These two take a seedling from the tray, and can't be undone.

// `fate` is for whatever was in the pot.
pub fn Garden.pot_seedling(edit self, id: Int, number: PotNumber, fate: Fate) {
  claim every other in 0..4 {
    (succeeds and other == number) or @pots[other] == old @pots[other]
  }

  spec is_resting = fate == :frame and old @pots[number].plant is not none
  claim succeeds
    == (old @clock is none
      and (old @tray.seedlings).any(it => it.id == id)
      and (not is_resting or has_room(old @frame)))
  claim if fails { identical(self, old self) } else { @last_move is none }
  claim if succeeds {
    any seedling in old @tray.seedlings {
      seedling.id == id
        and @pots[number] == Pot { ..old @pots[number], plant: Plant(seedling, seedling_energy) }
    }
  }

  claim if succeeds and is_resting {
    has_taken_in(old @frame, @frame, old @pots[number].plant)
  } else {
    @frame == old @frame
  }

  // The others stay in the tray.
  claim every waiting in old @tray.seedlings {
    (succeeds and waiting.id == id) or @tray.seedlings.has(waiting)
  }

  if @clock is not none { fail Refusal.window_open }
  var place: cold_frame.Place? = none
  if fate == :frame and @pots[number].plant is not none {
    place = @frame.free_place() else fail Refusal.frame_full
  }

  seedling = @tray.lift(id) else fail Refusal.no_seedling
  resident = replace(edit @pots[number].plant, Plant(seedling, seedling_energy))
  if place is some(free) { _ = @frame.exchange(free, resident) }
  @last_move = none
}

pub fn Garden.rest_seedling(edit self, id: Int) {
  claim succeeds
    == (old @clock is none
      and has_room(old @frame)
      and (old @tray.seedlings).any(it => it.id == id))
  claim if fails { identical(self, old self) } else { @last_move is none }
  claim if succeeds {
    any seedling in old @tray.seedlings {
      seedling.id == id and has_taken_in(old @frame, @frame, Plant(seedling, seedling_energy))
    }
  }

  claim every waiting in old @tray.seedlings {
    (succeeds and waiting.id == id) or @tray.seedlings.has(waiting)
  }

  if @frame_refusal() is some(refusal) { fail refusal }
  place = @frame.free_place() else fail Refusal.frame_full
  seedling = @tray.lift(id) else fail Refusal.no_seedling
  _ = @frame.exchange(place, Plant(seedling, seedling_energy))
  @last_move = none
}

// These three leave a `last_move`, which is what `undo` takes back.

pub fn Garden.rest(edit self, number: PotNumber) {
  claim succeeds
    == (old @clock is none and has_room(old @frame) and old @pots[number].plant is not none)
  claim if fails { identical(self, old self) }
  claim if succeeds {
    @pots[number] == Pot {} and has_taken_in(old @frame, @frame, old @pots[number].plant)
  }

  claim every other in 0..4 { other == number or @pots[other] == old @pots[other] }
  claim if succeeds {
    @last_move is some(move)
      and move.kind == :rest(number, old @pots[number].lure, old @pots[number].has_umbrella)
      and (old @frame).places[move.place] is none
  }

  if @frame_refusal() is some(refusal) { fail refusal }
  place = @frame.free_place() else fail Refusal.frame_full
  resident = @pots[number].plant else fail Refusal.no_plant
  kind = MoveKind.rest(number, @pots[number].lure, @pots[number].has_umbrella)
  @last_move = FrameMove { name: resident.seedling.name, place, kind }
  _ = @frame.exchange(place, resident)
  @pots[number] = Pot {}
}

// Whatever was in the pot takes the sleeper's place.
pub fn Garden.wake(edit self, id: Int, number: PotNumber) {
  claim succeeds == (old @clock is none and is_asleep(id, old @frame))
  claim if fails { identical(self, old self) }
  claim every other in 0..4 { other == number or @pots[other] == old @pots[other] }
  claim if succeeds {
    @last_move is some(move)
      and move.kind == :wake(number)
      and (old @frame).places[move.place]?.seedling.id == id
      and @pots[number] == Pot { ..old @pots[number], plant: (old @frame).places[move.place] }
      and is_refilled(old @frame, @frame, move.place, old @pots[number].plant)
  }

  if @frame_refusal() is some(refusal) { fail refusal }
  place = @frame.place_of(id) else fail Refusal.no_sleeper
  resident = @pots[number].plant.take()
  sleeper = @frame.exchange(place, resident) else panic("its place was empty")
  @last_move = FrameMove { name: sleeper.seedling.name, place, kind: :wake(number) }
  @pots[number].plant = sleeper
}

pub fn Garden.compost(edit self, id: Int) {
  claim succeeds == (old @clock is none and is_asleep(id, old @frame))
  claim if fails { identical(self, old self) }
  claim if succeeds {
    @last_move is some(move)
      and move.kind is :compost(composted)
      and composted.seedling.id == id
      and (old @frame).places[move.place] == composted
      and is_refilled(old @frame, @frame, move.place, none)
  }

  if @frame_refusal() is some(refusal) { fail refusal }
  place = @frame.place_of(id) else fail Refusal.no_sleeper
  sleeper = @frame.exchange(place, none) else panic("its place was empty")
  @last_move = FrameMove { name: sleeper.seedling.name, place, kind: :compost(sleeper) }
}

pub fn Garden.undo(edit self) {
  claim succeeds == (old @last_move is some(move) and not lacks_umbrella(move, old @pots))
  claim if fails { identical(self, old self) } else { @last_move is none }
  claim if succeeds {
    old @last_move is some(move) and is_taken_back(move, old self, self)
  }

  // It never changes the day, the tray or the rosettes, and no plant gains by it.
  claim self == Garden { ..old self, pots: @pots, frame: @frame, last_move: @last_move }
  claim every at in 0..positions {
    if plant_at(@pots, @frame, at) is some(later) {
      was_planted(later, old self, false) or was_just_composted(later, old self)
    }
  }

  latest = @last_move else fail Refusal.nothing_to_undo
  match latest.kind {
    :rest(number, lure, has_umbrella) => {
      if has_umbrella and not @has_umbrella_for(number) { fail Refusal.no_umbrella }
      @pots[number] = Pot { plant: @frame.exchange(latest.place, none), lure, has_umbrella }
    }
    :wake(number) => {
      woken = @pots[number].plant.take()
      @pots[number].plant = @frame.exchange(latest.place, woken)

      // An umbrella that was left over an empty pot couldn't be taken down.
      if @pots[number].plant is none { @pots[number] = Pot {} }
    }
    :compost(sleeper) => _ = @frame.exchange(latest.place, sleeper)
  }

  @last_move = none
}
