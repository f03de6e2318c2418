// A plant is three leaves that share one store of energy.
import json { Json }
import ./dice { Dice }
import ./genes { Genes }
import ./hairs { Hair }
import ./insects { Insect }
import ./laws
import ./leaf { Event, Leaf }

pub const digestion_cost = 2
pub const upkeep = 3
pub const frame_upkeep = 1
pub const leaf_cost = 10
pub const flower_cost = 20
pub const energy_to_flower = 30
pub const max_reserve = 100

pub type LeafNumber = Int where 0 <= it < 3

// Who a plant is, which is fixed while it's still a seed. A wild one has no parents.
pub data Seedling is Json {
  key id: Int,
  name: Text,
  genes: Genes,
  generation: Int = 1,
  parents: List<Text> = [],
}

// What has happened since the night.
pub data Tally is Json {
  snaps: Int = 0,
  rain_snaps: Int = 0,
  digestions: Int = 0,
  meals: Int = 0,
  food: Int = 0,
}

pub type Plant {
  pub readonly seedling: Seedling,
  pub readonly leaves: [Leaf; 3],
  pub readonly today: Tally = Tally {},
  // Whether it spent last night in the cold frame.
  pub readonly is_drowsy: Bool = false,
  // The energy that it would have if nothing had happened today.
  reserve: Int,
  snaps_at_dawn: Int,
}
  // Every snap that a leaf has used today is in the tally, and so has been paid for.
  claim @today.snaps == @snaps_at_dawn - snaps_left(@leaves)

pub Plant is Json

fn snaps_left(leaves: [Leaf; 3]) -> Int {
  leaves[0].trap.snaps_left + leaves[1].trap.snaps_left + leaves[2].trap.snaps_left
}

pub fn Plant.new(seedling: Seedling, energy: Int) -> Plant {
  leaves = [Leaf(), Leaf(), Leaf()]
  Plant { seedling, leaves, reserve: energy, snaps_at_dawn: snaps_left(leaves) }
}

// The energy that its traps have used today.
pub fn Plant.spent(self) -> Int {
  claim result
    == (@snaps_at_dawn - snaps_left(@leaves)) * @seedling.genes.snap_cost()
      + @today.digestions * digestion_cost

  @today.snaps * @seedling.genes.snap_cost() + @today.digestions * digestion_cost
}

// A reflex can't be held back, so this can go below zero.
pub fn Plant.energy(self) -> Int {
  claim result == @exact_energy()

  @reserve + @today.food - @spent()
}

// The same for claims, where no sum can overflow.
pub spec fn Plant.exact_energy(self) -> Int {
  @reserve
    + @today.food
    - @today.snaps * @seedling.genes.snap_cost()
    - @today.digestions * digestion_cost
}

// A plant's energy, leaving aside meals and digestion, less the price of the snaps that it has
// left. If that stays the same, then each snap that was used has cost just its price.
spec fn spare_energy(plant: Plant) -> Int {
  plant.exact_energy()
    - plant.today.food
    + plant.today.digestions * digestion_cost
    - snaps_left(plant.leaves) * plant.seedling.genes.snap_cost()
}

fn Tally.count(edit self, event: Event?) {
  match event {
    some(:touch(touch)) => match touch.response {
      :snapped => {
        @snaps += 1
        if touch.cause == :raindrop { @rain_snaps += 1 }
      }
      :began_digesting => @digestions += 1
      else => {}
    }
    some(:meal(insect)) => {
      @meals += 1
      @food += insect.meal
    }
    else => {}
  }
}

pub fn Plant.tickle(edit self, number: LeafNumber, hair: Hair, edit dice: Dice) {
  claim laws.plant_is_tickled(old self, self, number)
  claim spare_energy(self) == spare_energy(old self)

  // Only the leaf that's tickled can be worn by it.
  claim every other in 0..3 { other == number or @leaves[other] == old @leaves[other] }

  @today.count(@leaves[number].touch(hair, :tickle, edit dice))
}

// Lets one tick pass. In rain, each leaf has one chance in `drop_gap` of being hit.
pub fn Plant.advance(edit self, drop_gap: Int?, edit dice: Dice) {
  claim laws.plant_is_a_tick_later(old self, self)
  claim if drop_gap is none { laws.is_left_alone(old self, self) }
  claim spare_energy(self) == spare_energy(old self)

  @advance_leaf(0, drop_gap, edit dice)
  @advance_leaf(1, drop_gap, edit dice)
  @advance_leaf(2, drop_gap, edit dice)
}

fn Plant.advance_leaf(edit self, number: LeafNumber, drop_gap: Int?, edit dice: Dice) {
  claim laws.is_a_tick_later(old @leaves[number], @leaves[number], @seedling.genes)
  claim laws.only_one_leaf_changes(old self, self, number)
  claim if drop_gap is none and old @leaves[number].visitor is none {
    laws.latest_touches(@leaves[number]) == 0
  }

  claim spare_energy(self) == spare_energy(old self)

  // The tally has each meal, and nothing else as one.
  claim @today.food == old @today.food + laws.food_from(old @leaves[number], @leaves[number])
  claim @today.meals == old @today.meals + (if @today.food > old @today.food { 1 } else { 0 })

  @today.count(@leaves[number].advance(@seedling.genes, edit dice))
  if drop_gap is some(gap) and dice.one_in(gap) {
    @today.count(@leaves[number].catch_drop(@seedling.genes, edit dice))
  }
}

// The insect lands on any leaf that's open and empty, and passes by if there's none.
pub fn Plant.welcome(edit self, insect: Insect, edit dice: Dice) {
  claim laws.has_only_gained_visitors(old self, self)

  first = dice.between(0, 2)
  for offset in 0..3 {
    number = (first + offset) % 3
    if @leaves[number].is_free() { return @leaves[number].welcome(insect, edit dice) }
  }
}

// Whether every visitor has gone, and no trap is still closed. Its traps needn't be at rest, since
// one can go on fading or reopening in the morning.
pub fn Plant.is_ready_for_night(self) -> Bool {
  @leaves.all(it => it.visitor is none and it.trap.phase is :open | :reopening | :spent)
}

// Waits until every charge has gone and every closure has finished, which costs nothing more.
pub fn Plant.come_to_rest(edit self) {
  claim laws.has_come_to_rest(old self, self)

  @leaves[0].come_to_rest(@seedling.genes)
  @leaves[1].come_to_rest(@seedling.genes)
  @leaves[2].come_to_rest(@seedling.genes)
}

// Whether a night on the sill would starve it as it is now.
pub fn Plant.must_eat_before_night(self) -> Bool { @energy() <= upkeep }

pub fn Plant.can_flower(self) -> Bool { not @is_drowsy and @energy() >= energy_to_flower }

pub fn Plant.flower(edit self) {
  require @can_flower()
  claim @exact_energy() == old @exact_energy() - flower_cost
  claim @leaves == old @leaves and @seedling == old @seedling and @today == old @today

  // Flowering never leaves a plant too weak to last the night.
  claim @exact_energy() > upkeep

  @reserve -= flower_cost
}

// The night takes its upkeep, and each spent leaf is replaced if there's energy to spare. The plant
// has starved if it's left with none. Returns the number of new leaves.
pub fn Plant.pass_night_on_sill(edit self) -> Int {
  claim laws.plant_is_a_night_later(old self, self)
  claim result == laws.new_leaves(old self, self)

  // A leaf that's still alive gets no snaps back.
  claim every i in 0..3 {
    old @leaves[i].trap.phase == :spent or @leaves[i] == old @leaves[i]
  }

  claim @exact_energy() == min(old @exact_energy() - upkeep - result * leaf_cost, max_reserve)

  // A spent leaf is only left if another would take the last of its energy.
  claim @exact_energy() <= leaf_cost or @leaves.all(it => it.trap.phase != :spent)

  // Growing a leaf is never what starves a plant.
  claim (@exact_energy() > 0) == (old @exact_energy() > upkeep)

  var left = @energy() - upkeep, grown = 0
  for number in 0..3 {
    if @leaves[number].trap.phase == :spent and left > leaf_cost {
      @leaves[number] = Leaf()
      left -= leaf_cost
      grown += 1
    }
  }

  @reserve = min(left, max_reserve)
  @today = Tally {}
  @snaps_at_dawn = snaps_left(@leaves)
  @is_drowsy = false
  grown
}

// A night in the cold frame takes less, and grows nothing.
pub fn Plant.sleep_in_frame(edit self) {
  claim laws.has_slept_in_frame(old self, self)

  @reserve = @energy() - frame_upkeep
  @today = Tally {}
  @snaps_at_dawn = snaps_left(@leaves)
  @is_drowsy = true
}
