// Whole careers, played by a breeder with a simple plan, to show that every gold is within reach.
import ./garden { Garden, PotNumber }
import ./helpers { play_day }
import ./pot { Lure }
import ./seasons { Season }
import ./trial

fn pots_best_first(sill: Garden, season: Season) -> List<PotNumber> {
  [0, 1, 2, 3]
    .filter_map(number => PotNumber.of(number))
    .sorted_by(number => -score_in(sill, number, season))
}

fn score_in(sill: Garden, number: PotNumber, season: Season) -> Int {
  trial.score(sill.pots[number].plant?.seedling.genes else return -1000, season)
}

// Crosses the two best plants for that season's show that can flower, and pots the best seedling in
// place of the worst plant.
fn breed(edit sill: Garden, season: Season) {
  ranked = pots_best_first(sill, season)
  match ranked.filter(number => (sill.pots[number].plant?.can_flower() else false)) {
    [first, second, ..] => sill.cross(first, second)
    else => sill.sow_wild()
  }

  best = sill.tray.seedlings.max_by(it => trial.score(it.genes, season)) else return
  sill.pot_seedling(best.id, ranked[3], :compost)
}

fn set_out_lures(edit sill: Garden) {
  lure = Lure.all.first_where(it => it.draws == sill.season().quarry)
  for number in 0..4 { sill.set_lure(number, lure) }
}

// Breeds for each of these shows in turn, until it has that gold.
fn wins(seed: Int, wanted: [Season], years: Int) -> Bool {
  var sill = Garden(u32(seed))
  for season in wanted {
    while sill.records[Int(season)]?.medal() != :gold {
      if seasons.year_of(sill.day) > years { return false }
      breed(edit sill, season)
      set_out_lures(edit sill)
      _ = play_day(edit sill)
    }
  }

  true
}

// Any one career is a matter of luck, and changes with every roll that's added or moved. So this
// asks for one win in eight. Over eight sets of dice, summer's gold, which is the hardest, was won
// in half of all careers, and in a third with the worst set.
fn can_win(wanted: [Season], years: Int) -> Bool {
  var count = 0
  for seed in 0..32 {
    if wins(seed, wanted, years) { count += 1 }
    if count == 4 { return true }
  }

  false
}

test "a breeder who aims at one show can win its gold within two years" {
  set_time_limit(2m)
  expect can_win([each(Season.spring, :summer, :autumn)], 2)
}

test "a breeder who aims at each in turn can win all three golds within six years" {
  set_time_limit(3m)
  expect can_win([:summer, :spring, :autumn], 6)
}

test "a show's record is its best result so far" {
  set_time_limit(2m)
  var sill = Garden(each(0, 1)), best = [-100; 3]
  for _ in 0..24 {
    breed(edit sill, sill.season())
    set_out_lures(edit sill)
    verdict = play_day(edit sill).verdict else continue
    at = Int(verdict.season)
    best[at] = max(best[at], verdict.score)
    expect sill.records[at]?.score == best[at]
  }
}

test "no founder can win a medal, so every one has to be bred for" {
  season = each(Season.spring, :summer, :autumn)
  expect Garden(1).best_entry(season) is some(verdict) and verdict.medal() is none
}
