import ./ticks { per_second }

// Each of its snaps costs 12.
const keen = Seedling {
  id: 1,
  name: "Keen",
  genes: Genes { memory: 150, closing_time: 5, hairs: [66, 66, 66], blush: 0 },
}

fn pass(edit plant: Plant, seconds: Int, edit dice: Dice, drop_gap: Int? = none) {
  for _ in 0..seconds * per_second { plant.advance(drop_gap, edit dice) }
}

fn waste_snaps(edit plant: Plant, number: LeafNumber, count: Int) {
  var dice = Dice(1)
  for _ in 0..count {
    plant.tickle(number, 0, edit dice)
    plant.tickle(number, 0, edit dice)
    pass(edit plant, 5, edit dice)
  }
}

test "a fly pays for its snap and its digestion, with a little over" {
  var plant = Plant(keen, 50), dice = Dice(1)
  plant.welcome(:fly, edit dice)
  pass(edit plant, 15, edit dice)
  expect plant.today == Tally { snaps: 1, digestions: 1, meals: 1, food: 20 }
  expect plant.energy() == 50 - 12 - 2 + 20
}

test "an insect feeds the plant only if it's digested, and a gnat that slips out isn't" {
  (insect, closing_time, meal) = each((Insect.gnat, 5, 0), (Insect.fly, 50, 0), (Insect.fly, 5, 20))
  var plant = Plant(Seedling { ..keen, genes: Genes { ..keen.genes, closing_time } }, 50)
  var dice = Dice(1)
  plant.welcome(insect, edit dice)
  pass(edit plant, 1, edit dice)
  for number in 0..3 {
    while plant.leaves[number].visitor is not none and plant.today.snaps == 0 {
      plant.tickle(number, 0, edit dice)
    }
  }

  pass(edit plant, 15, edit dice)
  meals = if meal > 0 { 1 } else { 0 }
  expect plant.today == Tally { snaps: 1, digestions: meals, meals, food: meal }
}

test "rain can use up every snap, and put a plant in debt" {
  var plant = Plant(keen, 50), dice = Dice(1)
  pass(edit plant, 40, edit dice, drop_gap: 1)
  expect plant.today == Tally { snaps: 12, rain_snaps: 12 }
  expect plant.energy() == 50 - 144
}

test "three insects take a leaf each, and a fourth passes by" {
  var plant = Plant(keen, 50), dice = Dice(1)
  for insect in [Insect.fly, :fly, :fly, :beetle] { plant.welcome(insect, edit dice) }
  expect plant.leaves.all(it => it.visitor?.insect == Insect.fly)
}

test "a spent leaf is replaced overnight, and a worn one isn't" {
  var plant = Plant(keen, 100)
  waste_snaps(edit plant, 0, 4)
  waste_snaps(edit plant, 1, 1)
  expect plant.pass_night_on_sill() == 1
  expect plant.leaves.map(it => it.trap.snaps_left) == [4, 3, 4]
  expect plant.energy() == 100 - 60 - 3 - 10 and plant.today == Tally {}
}

test "a plant that can't afford a new leaf goes without" {
  var plant = Plant(keen, 61)
  waste_snaps(edit plant, 0, 4)
  expect plant.pass_night_on_sill() == 0 and plant.energy() == 10
}

test "no more than a hundred is kept overnight" {
  var plant = Plant(keen, 130)
  expect plant.pass_night_on_sill() == 0 and plant.energy() == 100
}

test "coming to rest leaves the traps just as waiting would" (tickles: List<(LeafNumber, u8)>) {
  var plant = Plant(keen, 50), dice = Dice(1)
  for (number, pause) in tickles[..min(tickles.size, 12)] {
    for _ in 0..pause % 32 { plant.advance(none, edit dice) }
    plant.tickle(number, 0, edit dice)
  }

  var waited = copy plant
  pass(edit waited, 45, edit dice)
  plant.come_to_rest()
  expect plant.leaves.map(it => it.trap) == waited.leaves.map(it => it.trap)
  expect (plant.energy(), plant.today) == (waited.energy(), waited.today)
}

test "a night in the frame takes 1 and grows no leaf, and it takes one on the sill to flower again" {
  var plant = Plant(keen, 100)
  waste_snaps(edit plant, 0, 4)
  plant.sleep_in_frame()
  expect plant.energy() == 100 - 48 - 1 and plant.today == Tally {}
  expect plant.leaves.map(it => it.trap.snaps_left) == [0, 4, 4]
  expect plant.is_drowsy and not plant.can_flower()
  expect plant.pass_night_on_sill() == 1 and plant.can_flower()
}
