// The game's three rules, as someone would check them who only sees a leaf before and after a
// change. Nothing here is compiled into the page. It's what the claims in the other files name.
import ./cold_frame { ColdFrame }
import ./genes { Genes }
import ./insects { Activity }
import ./leaf { Leaf }
import ./plant { LeafNumber, Plant }
import ./pot { Pot }
import ./trap { Trap, threshold, touch_charge }

// The rest of this file goes by these names, and README.md by the numbers.
claim trap.snaps_per_leaf == 4 and trap.struggles_to_digest == 3

// This is written out on purpose, and isn't `cold_frame.capacity`, so that a proof fails if the
// frame's size changes.
pub const frame_places = 6

pub spec fn has_closed(before: Trap, after: Trap) -> Bool {
  before.phase != :closing and after.phase == :closing
}

pub spec fn has_begun_digesting(before: Trap, after: Trap) -> Bool {
  before.phase != :digesting and after.phase == :digesting
}

spec fn has_been_open(before: Trap, after: Trap) -> Bool {
  before.phase == :open or (before.phase == :reopening and after.phase != :reopening)
}

// Rule 1. `held` is what fading has left of its charge. The touches are counted, whatever caused
// them.
spec fn closes_by_charge(before: Trap, after: Trap, held: Int, touches: Int) -> Bool {
  charge = held + touches * touch_charge
  if not has_been_open(before, after) {
    after.phase != :open and not has_closed(before, after)
  } else if charge > threshold {
    after.phase == :closing
  } else {
    after.phase == :open and after.charge == charge
  }
}

// Rule 2. The count starts from nothing when the lobes meet, and goes up by one for each touch.
spec fn digests_by_touches(before: Trap, after: Trap, touches: Int) -> Bool {
  inside = if before.phase == :shut { before.struggles + touches } else { 0 }
  has_begun_digesting(before, after) == (inside >= trap.struggles_to_digest)
    and (after.phase != :shut or (before.phase is :closing | :shut and after.struggles == inside))
}

// Rule 3.
spec fn pays_one_snap(before: Trap, after: Trap) -> Bool {
  after.snaps_left == before.snaps_left - (if has_closed(before, after) { 1 } else { 0 })
}

spec fn keeps_the_rules(before: Trap, after: Trap, held: Int, touches: Int) -> Bool {
  closes_by_charge(before, after, held, touches)
    and digests_by_touches(before, after, touches)
    and pays_one_snap(before, after)
}

// The touches that a leaf's log has for its latest tick.
pub spec fn latest_touches(seen: Leaf) -> Int {
  seen.log.count(entry => entry.at == seen.now and entry.event is :touch(_))
}

spec fn has_visitor(seen: Leaf, activity: Activity) -> Bool {
  seen.visitor is some(visitor) and visitor.activity == activity
}

// An insect is only caught if it was still running for the rim when the lobes met. It doesn't turn
// into another on the way, and one that has got clear doesn't come back.
spec fn catches_fairly(before: Leaf, after: Leaf) -> Bool {
  later = after.visitor else return true
  earlier = before.visitor else return later.activity != :caught
  later.insect == earlier.insect and match later.activity {
    :arriving => earlier.activity == :arriving
    :wandering => earlier.activity is :arriving | :wandering
    :bolting => earlier.activity is :arriving | :wandering | :bolting
    :caught => earlier.activity is :bolting | :caught
    :leaving => true
  }
}

// A leaf has been touched once, and no time has passed.
pub spec fn is_touched_once(before: Leaf, after: Leaf) -> Bool {
  after.now == before.now
    and latest_touches(after) == latest_touches(before) + 1
    and keeps_the_rules(before.trap, after.trap, before.trap.charge, 1)
    and catches_fairly(before, after)
}

// A tick has passed, in which the trap has felt just the touches that are in the log.
pub spec fn is_a_tick_later(before: Leaf, after: Leaf, inherited: Genes) -> Bool {
  (held, touches) = (trap.fade(before.trap.charge, inherited.memory), latest_touches(after))
  after.now == before.now + 1
    and keeps_the_rules(before.trap, after.trap, held, touches)
    and catches_fairly(before, after)
    // Rain and passers-by can't reach into a closed trap.
    and (touches == 0 or has_been_open(before.trap, after.trap) or has_visitor(before, :caught))
}

// The food that a leaf has yielded, which takes a digestion that ended with an insect inside.
pub spec fn food_from(before: Leaf, after: Leaf) -> Int {
  prey = before.visitor else return 0
  has_digested = before.trap.phase == :digesting and after.trap.phase != :digesting
  if has_digested and prey.activity == :caught { prey.insect.meal } else { 0 }
}

// What a leaf has done for its plant's energy.
spec fn earnings_of(before: Leaf, after: Leaf, inherited: Genes) -> Int {
  food_from(before, after)
    - (if has_closed(before.trap, after.trap) { inherited.snap_cost() } else { 0 })
    - (if has_begun_digesting(before.trap, after.trap) { plant.digestion_cost } else { 0 })
}

spec fn earnings(before: Plant, after: Plant) -> Int {
  inherited = before.seedling.genes
  earnings_of(before.leaves[0], after.leaves[0], inherited)
    + earnings_of(before.leaves[1], after.leaves[1], inherited)
    + earnings_of(before.leaves[2], after.leaves[2], inherited)
}

pub spec fn only_one_leaf_changes(before: Plant, after: Plant, number: LeafNumber) -> Bool {
  earned = earnings_of(before.leaves[number], after.leaves[number], before.seedling.genes)
  after.seedling == before.seedling
    and after.is_drowsy == before.is_drowsy
    and after.exact_energy() == before.exact_energy() + earned
    and every i in 0..3 { i == number or after.leaves[i] == before.leaves[i] }
}

pub spec fn plant_is_tickled(before: Plant, after: Plant, number: LeafNumber) -> Bool {
  is_touched_once(before.leaves[number], after.leaves[number])
    and only_one_leaf_changes(before, after, number)
}

pub spec fn plant_is_a_tick_later(before: Plant, after: Plant) -> Bool {
  after.seedling == before.seedling
    and after.is_drowsy == before.is_drowsy
    and after.exact_energy() == before.exact_energy() + earnings(before, after)
    and every i in 0..3 {
      is_a_tick_later(before.leaves[i], after.leaves[i], before.seedling.genes)
    }
}

// None of its empty leaves has been touched in this tick.
pub spec fn is_left_alone(before: Plant, after: Plant) -> Bool {
  every i in 0..3 {
    before.leaves[i].visitor is not none or latest_touches(after.leaves[i]) == 0
  }
}

// Insects may have set out for its empty leaves, but none has touched anything yet.
pub spec fn has_only_gained_visitors(before: Plant, after: Plant) -> Bool {
  after.seedling == before.seedling
    and after.is_drowsy == before.is_drowsy
    and after.exact_energy() == before.exact_energy()
    and every i in 0..3 {
      (earlier, later) = (before.leaves[i], after.leaves[i])
      (later.trap, later.now) == (earlier.trap, earlier.now)
        and (later.visitor == earlier.visitor
          or (earlier.visitor is none and has_visitor(later, :arriving)))
    }
}

// A leaf that had used all of its snaps has given way to a new one.
spec fn is_regrown(before: Leaf, after: Leaf) -> Bool {
  before.trap.snaps_left == 0 and after == Leaf()
}

pub spec fn new_leaves(before: Plant, after: Plant) -> Int {
  (if is_regrown(before.leaves[0], after.leaves[0]) { 1 } else { 0 })
    + (if is_regrown(before.leaves[1], after.leaves[1]) { 1 } else { 0 })
    + (if is_regrown(before.leaves[2], after.leaves[2]) { 1 } else { 0 })
}

pub spec fn plant_is_a_night_later(before: Plant, after: Plant) -> Bool {
  left = before.exact_energy() - plant.upkeep - new_leaves(before, after) * plant.leaf_cost
  after.seedling == before.seedling
    and not after.is_drowsy
    and after.exact_energy() == min(left, plant.max_reserve)
    and every i in 0..3 {
      after.leaves[i] == before.leaves[i] or is_regrown(before.leaves[i], after.leaves[i])
    }
}

// Nobody is on it, and it has no charge to lose and no closure to finish.
pub spec fn is_empty_and_at_rest(seen: Leaf) -> Bool {
  seen.visitor is none and seen.trap.charge == 0 and seen.trap.phase is :open | :spent
}

// Its traps have been waited for. Nothing has touched them, and nothing is paid or given back.
pub spec fn has_come_to_rest(before: Plant, after: Plant) -> Bool {
  (after.seedling, after.today, after.is_drowsy)
      == (before.seedling, before.today, before.is_drowsy)
    and after.exact_energy() == before.exact_energy()
    and every i in 0..3 {
      (earlier, later) = (before.leaves[i], after.leaves[i])
      is_empty_and_at_rest(later)
        and later.trap.snaps_left == earlier.trap.snaps_left
        and later.log == earlier.log
    }
}

// The 1 is written out on purpose too, to pin the frame's upkeep.
pub spec fn has_slept_in_frame(before: Plant, after: Plant) -> Bool {
  (after.seedling, after.leaves) == (before.seedling, before.leaves)
    and after.is_drowsy
    and after.exact_energy() == before.exact_energy() - 1
}

pub spec fn pot_has_only_gained_visitors(before: Pot, after: Pot) -> Bool {
  earlier = before.plant else return after.plant is none
  after.plant is some(later) and has_only_gained_visitors(earlier, later)
}

pub spec fn pot_is_a_tick_later(before: Pot, after: Pot) -> Bool {
  earlier = before.plant else return after.plant is none
  after.plant is some(later) and plant_is_a_tick_later(earlier, later)
}

// A plant dies just when the night's upkeep takes the last of its energy.
pub spec fn pot_is_a_night_later(before: Pot, after: Pot) -> Bool {
  earlier = before.plant else return after.plant is none
  later = after.plant else return earlier.exact_energy() <= plant.upkeep
  later.exact_energy() > 0 and plant_is_a_night_later(earlier, later)
}

pub spec fn sill_is_a_tick_later(before: [Pot; 4], after: [Pot; 4]) -> Bool {
  every number in 0..4 { pot_is_a_tick_later(before[number], after[number]) }
}

pub spec fn sill_is_a_night_later(before: [Pot; 4], after: [Pot; 4]) -> Bool {
  every number in 0..4 { pot_is_a_night_later(before[number], after[number]) }
}

// A plant has gone into the frame at rest, or there was none to go in.
pub spec fn is_put_to_rest(before: Plant?, after: Plant?) -> Bool {
  earlier = before else return after is none
  after is some(later) and has_come_to_rest(earlier, later)
}

// A sleeper dies just when the night's 1 energy is the last that it has.
pub spec fn place_has_slept(before: Plant?, after: Plant?) -> Bool {
  earlier = before else return after is none
  later = after else return earlier.exact_energy() <= 1
  later.exact_energy() > 0 and has_slept_in_frame(earlier, later)
}

pub spec fn frame_has_slept(before: ColdFrame, after: ColdFrame) -> Bool {
  every place in 0..frame_places { place_has_slept(before.places[place], after.places[place]) }
}

// What must never happen, however the rules above are worded.
pub spec fn gets_nothing_free(before: Pot, after: Pot, is_overnight: Bool) -> Bool {
  later = after.plant else return true
  before.plant is some(earlier) and has_gained_nothing(earlier, later, is_overnight)
}

pub spec fn has_gained_nothing(earlier: Plant, later: Plant, is_overnight: Bool) -> Bool {
  has_prey = earlier.leaves.any(it => it.trap.phase == :digesting and has_visitor(it, :caught))
  later.seedling == earlier.seedling
    and (later.is_drowsy or not earlier.is_drowsy or is_overnight)
    and (later.exact_energy() <= earlier.exact_energy() or has_prey)
    and every i in 0..3 {
      had = earlier.leaves[i].trap.snaps_left
      later.leaves[i].trap.snaps_left <= had or (had == 0 and is_overnight)
    }
}
