// The two ways to fill the seed tray. Each morning allows one sowing.
part of garden

// Why nothing can be sown now, if that's so.
pub fn Garden.sowing_refusal(self) -> Refusal? {
  if @clock is not none { :window_open } else if @has_sown_today { :sown_today } else { none }
}

// Wild seed costs nothing, so a sill where everything has died can always start again.
pub fn Garden.sow_wild(edit self) {
  claim succeeds == (old @clock is none and not old @has_sown_today)
  claim if succeeds { @has_sown_today and @tray.seedlings.size == tray.capacity }
  claim if fails { identical(self, old self) } else { @last_move is none }

  if @sowing_refusal() is some(refusal) { fail refusal }
  @tray.sow_wild(edit @dice)
  @has_sown_today = true
  @last_move = none
}

pub fn Garden.cross(edit self, first: PotNumber, second: PotNumber) {
  // A cross that's refused costs nothing, and one that isn't costs each parent one flowering.
  claim if fails { identical(self, old self) } else { @last_move is none }
  claim if succeeds {
    every number in 0..4 {
      paid = if number == first or number == second { plant.flower_cost } else { 0 }
      energy_in(@pots[number]) == energy_in(old @pots[number]) - paid
        and is_same_but_for_energy(old @pots[number], @pots[number])
    }
  }

  // It's refused for these reasons and no others, and the seedlings are those two plants'.
  claim succeeds
    == (old @clock is none
      and not old @has_sown_today
      and first != second
      and energy_in(old @pots[first]) >= plant.energy_to_flower
      and energy_in(old @pots[second]) >= plant.energy_to_flower
      and (old @pots[first]).plant?.is_drowsy == false
      and (old @pots[second]).plant?.is_drowsy == false)
  claim if succeeds {
    @has_sown_today
      and @tray.seedlings.size == tray.capacity
      and @pots[first].plant is some(one)
      and @pots[second].plant is some(other)
      and @tray.seedlings.all(
        it => genes.takes_after(it.genes, one.seedling.genes, other.seedling.genes)
      )
  }

  if @sowing_refusal() is some(refusal) { fail refusal }
  if first == second { fail Refusal.needs_two }
  var mother = @pots[first].plant else fail Refusal.needs_two
  var father = @pots[second].plant else fail Refusal.needs_two
  if mother.is_drowsy or father.is_drowsy { fail Refusal.drowsy }
  if not mother.can_flower() or not father.can_flower() { fail Refusal.too_weak }

  mother.flower()
  father.flower()
  @tray.sow_cross(mother.seedling, father.seedling, edit @dice)
  @pots[first].plant = mother
  @pots[second].plant = father
  @has_sown_today = true
  @last_move = none
}
