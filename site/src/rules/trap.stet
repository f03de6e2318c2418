// One trap, and the three rules of the game. A trap is never told what touched it, so it can't
// treat a raindrop and a fly differently. Only this file can change one.
import json { Json }
import ./ticks { per_second }

// Charge is kept in small units, so that rounding doesn't bend the curve along which it fades.
pub const microcoulomb = 10_000
pub const touch_charge = 10 * microcoulomb
pub const threshold = 15 * microcoulomb

// A charge this small is as good as forgotten, to someone who's watching.
pub const faint_charge = microcoulomb / 2

pub const snaps_per_leaf = 4
pub const struggles_to_digest = 3

// How long a shut trap waits for the next struggle before it gives up.
pub const patience = 2 * per_second
pub const digestion_time = 7 * per_second
pub const reopening_time = 2 * per_second

// The ticks that a charge takes to fade to half. A touch is two thirds of the threshold, so this is
// also how soon a second touch has to follow the first.
pub type Memory = Int where 10 <= it <= 150

// The ticks that the lobes take to meet.
pub type ClosingTime = Int where 5 <= it <= 50

pub type Charge = Int where 0 <= it <= threshold
pub type Phase = open | closing | shut | digesting | reopening | spent

// What a touch did.
pub type Response = ignored | charged | snapped | counted | began_digesting

pub type Trap {
  pub readonly phase: Phase = :open,
  pub readonly charge: Charge = 0,
  pub readonly snaps_left: Int = snaps_per_leaf,
  // The touches inside since it last snapped.
  pub readonly struggles: Int = 0,
  // The ticks since the phase began, or in a shut trap, since the last struggle.
  pub readonly timer: Int = 0,
}
  claim 0 <= @snaps_left <= snaps_per_leaf
  claim 0 <= @struggles <= struggles_to_digest and 0 <= @timer <= digestion_time
  // A trap never opens without a snap to close with, and never dies with one to spare.
  claim if @phase is :open | :reopening { @snaps_left > 0 }
  claim if @phase == :spent { @snaps_left == 0 }
  // Nothing is digested without its full count of touches inside, and none is carried over.
  claim if @phase == :digesting { @struggles == struggles_to_digest }
  claim if @phase == :shut { @struggles < struggles_to_digest }
  claim if @phase is :open | :closing { @struggles == 0 }
  claim if @phase != :open { @charge == 0 }

pub Trap is Json

pub fn Trap.new() -> Trap {
  claim result.phase == :open and result.charge == 0 and result.snaps_left == snaps_per_leaf

  Trap {}
}

// Whether it has no charge to lose and no closure to finish. "At rest" always means this.
pub fn Trap.is_at_rest(self) -> Bool { @phase is :open | :spent and @charge == 0 }

// What's left of a charge one tick later.
pub fn fade(charge: Charge, memory: Memory) -> Charge {
  claim if charge > 0 { result < charge } else { result == 0 }

  // 693 is a thousand times ln 2, and half of it makes up for fading in steps.
  charge - (charge * 693).ceil_div(memory * 1000 + 347)
}

pub fn Trap.touch(edit self) -> Response {
  // It closes just when the touch takes its charge over the threshold, and that uses one snap.
  spec closes = old @phase == :open and old @charge + touch_charge > threshold
  claim (result == :snapped) == closes
  claim @snaps_left == old @snaps_left - (if closes { 1 } else { 0 })
  claim if old @phase == :open and not closes { @charge == old @charge + touch_charge }

  // Only touches inside a shut trap count toward digestion, and the third begins it.
  spec digests = old @phase == :shut and old @struggles + 1 == struggles_to_digest
  claim (result == :began_digesting) == digests
  claim @struggles == old @struggles + (if old @phase == :shut { 1 } else { 0 })
  claim @phase == (if closes { :closing } else if digests { :digesting } else { old @phase })

  // A stray touch never costs a resting trap anything.
  claim if old @charge == 0 { @snaps_left == old @snaps_left }

  match @phase {
    :open if @charge + touch_charge > threshold => {
      self = Trap { phase: :closing, snaps_left: @snaps_left - 1 }
      :snapped
    }
    :open => {
      @charge += touch_charge
      :charged
    }
    :shut => {
      @struggles += 1
      @timer = 0
      if @struggles < struggles_to_digest { return :counted }
      @phase = :digesting
      :began_digesting
    }
    else => :ignored
  }
}

// Lets one tick pass.
pub fn Trap.wait(edit self, memory: Memory, closing_time: ClosingTime) {
  // Time alone never closes a trap, starts digestion, or uses or restores a snap.
  claim if old @phase == :open { @phase == :open }
  claim if @phase == :closing { old @phase == :closing }
  claim if @phase == :shut { old @phase is :closing | :shut }
  claim if @phase == :digesting { old @phase == :digesting }
  claim @snaps_left == old @snaps_left and @struggles <= old @struggles
  claim if old @charge > 0 { @charge < old @charge } else { @charge == 0 }

  @charge = fade(@charge, memory)
  duration = match @phase {
    :open | :spent => return
    :closing => closing_time
    :shut => patience
    :digesting => digestion_time
    :reopening => reopening_time
  }

  if @timer + 1 < duration {
    @timer += 1
    return
  }

  next: Phase = match @phase {
    :closing => :shut
    :reopening => :open
    else => if @snaps_left > 0 { :reopening } else { :spent }
  }

  self = Trap { phase: next, snaps_left: @snaps_left }
}
